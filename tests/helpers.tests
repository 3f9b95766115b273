import interlock { Bypass, Intersection, Mark, Panel, Vote }

pub fn at(seconds: Int) -> Moment { Moment.epoch() + seconds * 1s }

pub fn cell(cause: Str, effect: Str, mark: Mark) -> Intersection {
  Intersection { cause, effect, mark }
}

pub fn permit(name: Str, cause: Str, effect: Str, until: Moment) -> Bypass {
  Bypass { name, intersections: [(cause, effect)], until }
}

// A panel with the inputs a, b and c, and the effects x, y and z.
pub fn panel_of(intersections: [Intersection]) -> Panel {
  Panel.new(["a", "b", "c"], ["x", "y", "z"], intersections, at(0))
}

// The vote high, which needs two of A, B and C.
pub fn high() -> Vote { Vote { name: "high", members: ["A", "B", "C"], needed: 2 } }

// A panel with the inputs A, B, C and M, and the effects shut, alarm, armed and horn.
pub fn voted_panel(
  intersections: [Intersection] = [cell("high", "shut", :latched)],
  votes: [Vote] = [high()],
) -> Panel {
  Panel.new(["A", "B", "C", "M"], ["shut", "alarm", "armed", "horn"], intersections, at(0), votes)
}
