// Holds each kind of call to the cost that README.md gives it, on generated matrices that are wide
// enough to show a product where there should be a sum. A test counts steps in place of time, so
// the verdict is the same on every machine.

import interlock { Bypass, Mark, Panel, Vote }
import random
import tasks

import ./helpers { at, cell, permit }

const rounds = 40

// The vote "wide" is against every effect but horn, and door is immediate against horn.
data Plant { members: List<Text>, needed: Int, effects: List<Text>, panel: Panel }

fn random_plant(edit rng: random.Rng, marks: [Mark]) -> Plant {
  members = List.filled_by(150 + rng.below(100), n => "in{n}")
  effects = List.filled_by(150 + rng.below(100), n => "out{n}")
  needed = 50 + rng.below(members.size - 50 - rounds)
  cells = effects.map(effect => cell("wide", effect, marks[rng.below(marks.size)]))
    + [cell("door", "horn", :immediate)]
  votes = [Vote { name: "wide", members, needed }]
  panel = Panel.new(members + ["door"], effects + ["horn"], cells, at(0), votes)
  Plant { members, needed, effects, panel }
}

fn Plant.intersections(self) -> List<(Text, Text)> { @effects.map(effect => ("wide", effect)) }

// Makes some rounds of calls on a copy of the panel, and fails the test if that takes more than a
// scan of the matrix for each call.
fn Plant.expect_scans<E: Copy>(
  self,
  calls_in_a_round: Int,
  round: concurrent fn(edit Panel, Int) fails E,
) {
  // That's about five times what a scan takes, in a test's steps.
  scan = (@members.size + @effects.size) * 1us / 2
  tasks.isolated(limits: tasks.Limits { cpu: :total(scan * rounds * calls_in_a_round) }, () => {
    var panel = copy @panel
    for number in 0..rounds { round(edit panel, number) }
  })
}

test "no call pays for the episodes that it doesn't return" (seed: u64) {
  var rng = random.new(seed)
  var plant = random_plant(edit rng, [:immediate, :delayed(1s), :latched, :latched_after(3s)])
  for index, member in plant.members { plant.panel.set(at(0) + index * 1us, member, true) }
  plant.panel.advance(at(9))
  expect plant.panel.in_force() == plant.effects

  call = each(0..7)
  plant.expect_scans(2, (edit panel, round) => {
    now = at(10 + round)
    panel.set(now, "door", round % 2 == 0)
    match call {
      0 => panel.advance(now + 1ms)
      1 => _ = panel.take_ended_episodes()
      2 => _ = panel.latest_episode("horn")
      3 => _ = panel.hold("horn")
      4 => _ = panel.reset(now, "horn")
      5 => _ = (panel.in_force(), panel.next_deadline())
      else => panel.bypass(now, permit("permit {round}", "door", "horn", now + 1ms))
    }
  })
}

test "a change in the instant of a wide trip costs a scan, however members come and go" (
  seed: u64,
) {
  var rng = random.new(seed)
  var plant = random_plant(edit rng, [:immediate, :delayed(1s), :latched, :latched_after(3s)])
  now = at(3)
  cover = Bypass { name: "all", intersections: plant.intersections(), until: now }
  plant.panel.bypass(at(0), cover)
  rng.shuffle(edit plant.members)
  for member in plant.members[..plant.needed] { plant.panel.set(at(0), member, true) }
  plant.panel.advance(now)
  expect plant.panel.in_force() == plant.effects

  // In each round a new member comes on, with something else going on around that.
  interruption = each(0..4)
  plant.expect_scans(3, (edit panel, round) => {
    earlier = plant.members[round]
    match interruption {
      0 => {}
      1 => panel.set(now, earlier, false)
      2 => panel.bypass(now, permit("brief", earlier, "wide", at(9)))
      else => panel.bypass(now, Bypass { ..cover, name: "brief", until: at(9) })
    }

    panel.set(now, plant.members[plant.needed + round], true)
    if interruption >= 2 { panel.end_bypass(now, "brief") }
  })
}

test "no call pays for the bypasses that it leaves alone" (seed: u64) {
  var rng = random.new(seed)
  var plant = random_plant(edit rng, [:immediate, :delayed(1s), :latched, :latched_after(3s)])
  for member in plant.members[..plant.needed] { plant.panel.set(at(0), member, true) }

  // A list may name a pair many times, which is a cheap way to have a great many in force.
  pairs = plant.intersections().filter(_ => rng.below(4) > 0)
  standing = List.filled(60, pairs).join([])
  for number in 0..20 {
    plant.panel.bypass(at(0), Bypass {
      name: "long {number}",
      intersections: standing,
      until: at(999),
    })
  }

  for round in 0..rounds {
    plant.panel.bypass(at(0), Bypass {
      name: "{round}",
      intersections: pairs,
      until: at(10 + round),
    })
  }

  member = (plant.members[rng.below(plant.members.size)], "wide")
  plant.expect_scans(1, (edit panel, round) => panel.advance(at(10 + round)))
  plant.expect_scans(1, (edit panel, round) => panel.end_bypass(at(1), "{round}"))
  for intersections in [pairs, pairs + [member]] {
    plant.expect_scans(1, (edit panel, round) => {
      panel.amend_bypass(at(1), Bypass { name: "{round}", intersections, until: at(99) })
    })

    plant.expect_scans(1, (edit panel, round) => {
      panel.bypass(at(1), Bypass { name: "new {round}", intersections, until: at(99) })
    })
  }
}
