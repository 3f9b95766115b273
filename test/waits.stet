// Runs series of calls that are easy to make slow, at full size. Each has to give the right answer
// within 10 seconds.
import interlock { Bypass, Episode, FirstVote, Intersection, Panel, Vote }

fn at(seconds: Int) -> Moment { Moment.epoch() + seconds * 1s }

fn numbered(prefix: Str, count: Size) -> List<Text> { List.filled_by(count, n => "{prefix}{n}") }

fn promptly<E>(title: Str, work: fn() fails E) {
  start = Clock.monotonic()
  work()
  taken = Clock.monotonic() - start
  Console.print("{title}: {taken}")
  if taken >= 10s { panic("that took too long") }
}

fn day_of_polls() {
  inputs = numbered("in", 1000)
  effects = numbered("out", 200)
  votes = [Vote { name: "half", members: inputs, needed: 500 }]
  var cells =
    effects.map(effect => Intersection { cause: "half", effect, mark: :latched_after(3s) })
  cells.push(Intersection { cause: "door", effect: "horn", mark: :immediate })
  var panel = Panel.new(inputs + ["door"], effects + ["horn"], cells, at(0), votes)
  for input in inputs { panel.set(at(1), input, true) }

  var taken = List<Episode>()
  for second in 0..86_400 {
    if second % 60 == 0 {
      panel.set(at(10 + second), "door", second % 120 == 0)
    } else {
      panel.advance(at(10 + second))
    }

    taken.append(panel.take_ended_episodes())
  }

  horns = List.filled_by(720, n => Episode {
    effect: "horn",
    started: at(10 + 120 * n),
    ended: at(70 + 120 * n),
    first_causes: ["door"],
  })

  if taken != horns { panic("those aren't horn's episodes") }
  if panel.in_force() != effects { panic("the trip didn't stand") }
}

fn members_together() {
  inputs = numbered("in", 5000)
  effects = numbered("out", 500)
  votes = [Vote { name: "some", members: inputs, needed: 50 }]
  cells = effects.map(effect => Intersection { cause: "some", effect, mark: :latched })
  var panel = Panel.new(inputs, effects, cells, at(0), votes)
  for input in inputs { panel.set(at(1), input, true) }

  trips = effects.map(effect => Episode {
    effect,
    started: at(1),
    ended: none,
    first_causes: ["some"],
    first_votes: [FirstVote { vote: "some", members: inputs }],
    latched: at(1),
    latched_by: ["some"],
  })

  if panel.episodes() != trips { panic("those aren't the vote's episodes") }
}

// One permit starts each second, and covers all of freeze's intersections for 2,000 seconds.
fn frozen_under_permits() -> Panel {
  effects = numbered("out", 10_000)
  cells = effects.map(effect => Intersection { cause: "freeze", effect, mark: :immediate })
  intersections: List<(Text, Text)> = effects.map(effect => ("freeze", effect))
  var panel = Panel.new(["freeze"], effects, cells, at(0))
  panel.set(at(0), "freeze", true)
  var permit = Bypass { name: "", intersections, until: at(0) }
  for second in 0..2000 {
    permit.name = "permit {second}"
    permit.until = at(second + 2000)
    panel.bypass(at(second), permit)
  }

  panel
}

fn past_the_permits(edit panel: Panel) {
  panel.advance(at(6000))
  effects = panel.in_force()
  if effects.size != 10_000 or not panel.bypasses().is_empty() { panic("a permit didn't end") }
  for effect in effects {
    trip = Episode { effect, started: at(3999), ended: none, first_causes: ["freeze"] }
    if panel.latest_episode(effect) != trip { panic("the cover didn't end with the last permit") }
  }
}

fn main() {
  promptly("a day of taking ended episodes while a wide trip stands", day_of_polls)
  promptly("5,000 members in one instant, against 500 effects", members_together)
  var frozen = frozen_under_permits()
  promptly(
    "one advance past 2,000 bypasses of 10,000 intersections",
    () => past_the_permits(edit frozen),
  )
}
