import interlock { Bypass, Episode, FirstVote, Intersection, Mark, Panel, Vote }

pub fn at(seconds: Int) -> Moment { Moment.epoch() + seconds * 1s }

pub fn cell(cause: Str, effect: Str, mark: Mark) -> Intersection {
  Intersection { cause, effect, mark }
}

pub fn permit(name: Str, cause: Str, effect: Str, until: Moment) -> Bypass {
  Bypass { name, intersections: [(cause, effect)], until }
}

// An expected episode, with its times in seconds. If it latched, it did so as it started, unless
// another time is given.
pub fn episode(
  effect: Str,
  started: Int,
  ended: Int?,
  first_causes: [Text],
  first_votes: [FirstVote] = [],
  latched_by: [Text] = [],
  latched: Int? = none,
) -> Episode {
  Episode {
    effect,
    started: at(started),
    ended: ended.map(end => at(end)),
    first_causes,
    first_votes,
    latched: if latched_by.is_empty() { none } else { at(latched else started) },
    latched_by,
  }
}

pub fn first_vote(vote: Str, members: [Text]) -> FirstVote { FirstVote { vote, members } }

// An episode of shut that's still open, and that one vote alone started and latched.
pub fn shut_by_vote(started: Int, vote: Str, members: [Text]) -> Episode {
  episode("shut", started, none, [vote], [first_vote(vote, members)], latched_by: [vote])
}

// A panel with the inputs a, b and c, and the effects x, y and z.
pub fn panel_of(intersections: [Intersection]) -> Panel {
  Panel.new(["a", "b", "c"], ["x", "y", "z"], intersections, at(0))
}

// The vote high, which needs two of A, B and C.
pub fn high() -> Vote { Vote { name: "high", members: ["A", "B", "C"], needed: 2 } }

// A panel with the inputs A, B, C and M, and the effects shut, alarm, armed and horn.
pub fn voted_panel(
  intersections: [Intersection] = [cell("high", "shut", :latched)],
  votes: [Vote] = [high()],
) -> Panel {
  Panel.new(["A", "B", "C", "M"], ["shut", "alarm", "armed", "horn"], intersections, at(0), votes)
}
