// Runs series of calls that are easy to make slow, at full size. Each has to give the right answer
// within 10 seconds.
import interlock { Bypass, Episode, FirstVote, Intersection, Panel }

import ./support/loads { at, numbered, timed, wide_vote_panel }

const limit = 10s

fn day_of_polls() -> Int {
  inputs = numbered("in", 1000)
  effects = numbered("out", 200)
  door = Intersection { cause: "door", effect: "horn", mark: :immediate }
  var panel =
    wide_vote_panel(inputs, needed: 500, effects, mark: :latched_after(3s), others: [door])
  for input in inputs { panel.set(at(1), input, true) }

  var taken = List<Episode>()
  for second in 0..86_400 {
    if second % 60 == 0 {
      panel.set(at(10 + second), "door", second % 120 == 0)
    } else {
      panel.advance(at(10 + second))
    }

    taken.append(panel.take_ended_episodes())
  }

  horns = List.filled_by(720, n => Episode {
    effect: "horn",
    started: at(10 + 120 * n),
    ended: at(70 + 120 * n),
    first_causes: ["door"],
  })

  if taken != horns { panic("those aren't horn's episodes") }
  if panel.in_force() != effects { panic("the trip didn't stand") }
  taken.size
}

fn members_together() -> Int {
  inputs = numbered("in", 5000)
  effects = numbered("out", 500)
  var panel = wide_vote_panel(inputs, needed: 50, effects, mark: :latched)
  for input in inputs { panel.set(at(1), input, true) }

  trips = effects.map(effect => Episode {
    effect,
    started: at(1),
    ended: none,
    first_causes: ["wide"],
    first_votes: [FirstVote { vote: "wide", members: inputs }],
    latched: at(1),
    latched_by: ["wide"],
  })

  if panel.episodes() != trips { panic("those aren't the vote's episodes") }
  trips.size
}

// One permit starts each second, and covers all of freeze's intersections for 2,000 seconds.
fn frozen_under_permits() -> Panel {
  effects = numbered("out", 10_000)
  cells = effects.map(effect => Intersection { cause: "freeze", effect, mark: :immediate })
  intersections: List<(Text, Text)> = effects.map(effect => ("freeze", effect))
  var panel = Panel.new(["freeze"], effects, cells, at(0))
  panel.set(at(0), "freeze", true)
  var permit = Bypass { name: "", intersections, until: at(0) }
  for second in 0..2000 {
    permit.name = "permit {second}"
    permit.until = at(second + 2000)
    panel.bypass(at(second), permit)
  }

  panel
}

fn past_the_permits(edit panel: Panel) -> Int {
  panel.advance(at(6000))
  effects = panel.in_force()
  if effects.size != 10_000 or not panel.bypasses().is_empty() { panic("a permit didn't end") }
  for effect in effects {
    trip = Episode { effect, started: at(3999), ended: none, first_causes: ["freeze"] }
    if panel.latest_episode(effect) != trip { panic("the cover didn't end with the last permit") }
  }

  effects.size
}

fn main() {
  timed("a day of taking ended episodes while a wide trip stands", day_of_polls, limit)
  timed("5,000 members in one instant, against 500 effects", members_together, limit)
  var frozen = frozen_under_permits()
  timed(
    "one advance past 2,000 bypasses of 10,000 intersections",
    () => past_the_permits(edit frozen),
    limit,
  )
}
