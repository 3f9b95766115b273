import interlock { Bypass, Intersection, Mark, Panel }

pub fn at(seconds: Int) -> Moment { Moment.epoch() + seconds * 1s }

pub fn cell(cause: Str, effect: Str, mark: Mark) -> Intersection {
  Intersection { cause, effect, mark }
}

pub fn permit(name: Str, cause: Str, effect: Str, until: Moment) -> Bypass {
  Bypass { name, intersections: [(cause, effect)], until }
}

// A panel with the inputs a, b and c, and the effects x, y and z.
pub fn panel_of(intersections: [Intersection]) -> Panel {
  Panel.new(["a", "b", "c"], ["x", "y", "z"], intersections, at(0))
}
