// Times a panel on a plant-sized matrix, and on the shapes that cost it most.
import interlock { Bypass, Intersection, Mark, Panel, Vote }
import random

import ./support/loads { at, numbered, timed, wide_vote_panel }

fn plant() -> Int {
  inputs = numbered("in", 2000)
  effects = numbered("out", 500)
  marks: List<Mark> = [:immediate, :delayed(5s), :latched, :blocks_reset]
  cells = List.filled_by(10_000, n => Intersection {
    cause: inputs[n % inputs.size],
    effect: effects[n / 20],
    mark: marks[n % marks.size],
  })

  var panel = Panel.new(inputs, effects, cells, at(0)), rng = random.new(1)
  for second in 0..100_000 {
    cell = cells[rng.below(cells.size)]
    match second % 100 {
      0 => panel.bypass(at(second), Bypass {
        name: "permit {second}",
        intersections: [(cell.cause, cell.effect)],
        until: at(second) + 1h,
      })
      1..=20 => _ = panel.reset(at(second), cell.effect)
      else => panel.set(at(second), cell.cause, rng.below(10) == 0)
    }
  }

  panel.episodes().size
}

fn chain() -> Int {
  effects = numbered("out", 10_000)
  cells = List.filled_by(effects.size, n => Intersection {
    cause: if n == 0 { "in" } else { effects[n - 1] },
    effect: effects[n],
    mark: :delayed(1s),
  })

  var panel = Panel.new(["in"], effects, cells, at(0))
  panel.set(at(0), "in", true)
  panel.advance(at(effects.size))
  if panel.holds().any(hold => hold.inputs_to_clear != ["in"]) { panic("a hold lost its input") }
  if panel.episodes().last()?.started != at(effects.size) { panic("the delays don't add up") }
  panel.episodes().size
}

fn tie() -> Int {
  inputs = numbered("in", 10_000)
  cells = inputs.map(cause => Intersection { cause, effect: "out", mark: :latched })
  var panel = Panel.new(inputs, ["out"], cells, at(0))
  for input in inputs { panel.set(at(1), input, true) }
  if panel.latest_episode("out")?.first_causes != inputs { panic("a first cause is missing") }
  intersections: List<(Text, Text)> = inputs.map(input => (input, "out"))
  panel.bypass(at(2), Bypass { name: "all", intersections, until: at(9) })
  if panel.reset(at(3), "out") != :released { panic("a bypassed cause blocked the reset") }
  panel.advance(at(9))
  if not panel.is_in_force("out") { panic("the bypass didn't end") }
  panel.episodes().size
}

fn voted_plant() -> Int {
  inputs = numbered("in", 6000)
  effects = numbered("out", 500)
  votes = List.filled_by(2000, n => Vote {
    name: "vote{n}",
    members: inputs[3 * n..3 * n + 3],
    needed: 2,
  })

  cells = List.filled_by(4000, n => Intersection {
    cause: votes[n % votes.size].name,
    effect: effects[n / 8],
    mark: if n % 2 == 0 { :latched_after(3s) } else { :immediate },
  })

  var panel = Panel.new(inputs, effects, cells, at(0), votes), rng = random.new(1)
  for second in 0..30_000 {
    vote = votes[rng.below(votes.size)]
    match second % 100 {
      0 => panel.bypass(at(second), Bypass {
        name: "permit {second}",
        intersections: [(vote.members[0], vote.name)],
        until: at(second) + 1h,
      })
      1..=20 => _ = panel.reset(at(second), effects[rng.below(effects.size)])
      else => panel.set(at(second), vote.members[rng.below(3)], rng.below(4) == 0)
    }
  }

  panel.episodes().size
}

fn wide_vote() -> Int {
  inputs = numbered("in", 10_000)
  var panel = wide_vote_panel(inputs, needed: 5000, effects: ["out"], mark: :latched)
  for input in inputs { panel.set(at(1), input, true) }
  episode = panel.latest_episode("out") else panic("the vote didn't trip")
  if episode.first_votes[0].members != inputs { panic("a first member is missing") }
  intersections: List<(Text, Text)> = inputs[..5000].map(input => (input, "wide"))
  panel.bypass(at(2), Bypass { name: "all that can be spared", intersections, until: at(9) })
  if panel.holds()[0].votes_to_clear[0].must_go_off != 1 { panic("a bypassed member counted") }
  panel.episodes().size
}

fn moving_permit() -> Int {
  inputs = numbered("in", 10_000)
  members: List<(Text, Text)> = inputs.map(input => (input, "wide"))
  var panel = wide_vote_panel(inputs, needed: 5000, effects: ["out"], mark: :latched)
  panel.bypass(at(0), Bypass { name: "permit", intersections: members[..5000], until: at(2) })

  // Each list leaves the vote one short, so any break in the cover would latch.
  for input in inputs[..9999] { panel.set(at(0), input, true) }
  for second in 1..=20 {
    intersections = copy members[second..second + 5000]
    panel.amend_bypass(at(second), Bypass { name: "permit", intersections, until: at(second + 2) })
  }

  panel.advance(at(30))
  if panel.latest_episode("out")?.started != at(22) { panic("the cover didn't end at its new end") }
  panel.episodes().size
}

fn main() {
  timed("100,000 calls on 10,000 intersections", plant)
  timed("a chain of 10,000 delays, and all of its holds", chain)
  timed("10,000 causes in one instant, and a bypass of them all", tie)
  timed("30,000 calls on 2,000 votes of three, with 4,000 intersections", voted_plant)
  timed("a vote of 10,000 in one instant, and a bypass of half of them", wide_vote)
  timed("20 amendments of a bypass of 5,000 members", moving_permit)
}
