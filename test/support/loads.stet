// What the scripts in test/ share.
import interlock { Intersection, Mark, Panel, Vote }

pub fn at(seconds: Int) -> Moment { Moment.epoch() + seconds * 1s }

pub fn numbered(prefix: Str, count: Size) -> List<Text> {
  List.filled_by(count, n => "{prefix}{n}")
}

// Prints how long some work takes, with the number of episodes that it returns.
pub fn timed<E>(title: Str, work: fn() -> Int fails E, limit: Duration? = none) {
  start = Clock.monotonic()
  episodes = work()
  taken = Clock.monotonic() - start
  Console.print("{title}: {episodes} episodes in {taken}")
  if limit is some(allowed) and taken >= allowed { panic("that took too long") }
}

// The vote "wide" needs some of these inputs, and has the same mark against each effect. Any other
// intersection brings an input and an effect of its own.
pub fn wide_vote_panel(
  members: [Text],
  needed: Int,
  effects: [Text],
  mark: Mark,
  others: [Intersection] = [],
) -> Panel {
  Panel.new(
    members + others.map(cell => cell.cause),
    effects + others.map(cell => cell.effect),
    effects.map(effect => Intersection { cause: "wide", effect, mark }) + others,
    at(0),
    [Vote { name: "wide", members, needed }],
  )
}
