import interlock { Mark, Standing, Vote }
import ./helpers { at, cell, high, voted_panel }

test "a vote trips once enough members are on, and is itself never in force" {
  var panel = voted_panel()
  panel.set(at(1), "A", true)
  expect panel.in_force() == []
  expect panel.standing("high")
    == Standing { is_on: false, needed: 2, counting: ["A"], bypassed: [] }
  panel.set(at(2), each("B", "C"), true)
  expect panel.in_force() == ["shut"]
  expect panel.episodes().map(episode => episode.effect) == ["shut"]
  expect panel.latest_episode("shut")?.first_causes == ["high"]
}

test "a standing lists the members as the vote declares them" {
  var panel = voted_panel(votes: [Vote { name: "high", members: ["C", "M", "A", "B"], needed: 3 }])
  for input in ["A", "B", "C"] { panel.set(at(1), input, true) }
  expect panel.standing("high")
    == Standing { is_on: true, needed: 3, counting: ["C", "A", "B"], bypassed: [] }
}

test "only a vote has a standing" {
  name = each("A", "shut", "undeclared")
  expect voted_panel().standing(name) fails :unknown_vote(named) and named == name
}

test "a vote takes any mark" {
  (mark, at_once, later, once_off) = each(
    (Mark.immediate, true, true, false),
    (Mark.delayed(3s), false, true, false),
    (Mark.latched, true, true, true),
    (Mark.latched_after(3s), false, true, true),
    (Mark.blocks_reset, false, false, false),
  )

  var panel = voted_panel([cell("high", "shut", mark), cell("M", "shut", :latched)])
  for input in ["A", "B"] { panel.set(at(0), input, true) }
  expect panel.is_in_force("shut") == at_once
  panel.advance(at(3))
  expect panel.is_in_force("shut") == later
  panel.set(at(4), "A", false)
  expect panel.is_in_force("shut") == once_off
}

test "a vote's delay runs through a handover in one instant, and its delay blocks a reset" {
  var panel = voted_panel([cell("high", "shut", :latched_after(3s))])
  for input in ["A", "B"] { panel.set(at(0), input, true) }
  panel.set(at(2), "A", false)
  panel.set(at(2), "C", true)
  expect panel.in_force() == [] and panel.next_deadline() == at(3)
  panel.set(at(5), "C", false)
  expect panel.latest_episode("shut")?.started == at(3)
  panel.set(at(6), "C", true)
  expect panel.reset(at(7), "shut") is :blocked(_)
  panel.set(at(8), "C", false)
  expect panel.reset(at(8), "shut") == :released
}

test "a member may be an effect or another vote, and may be in several votes" {
  both = Vote { name: "both", members: ["high", "armed"], needed: 2 }
  either = Vote { name: "either", members: ["armed", "A"], needed: 1 }
  var panel = voted_panel(
    [
      cell("both", "shut", :immediate),
      cell("M", "armed", :delayed(5s)),
      cell("either", "horn", :immediate),
    ],
    [both, either, high()],
  )

  for input in ["A", "B", "M"] { panel.set(at(1), input, true) }
  expect panel.in_force() == ["horn"]
  panel.advance(at(9))
  expect panel.in_force() == ["armed", "shut", "horn"]
  expect panel.latest_episode("shut")?.started == at(6)
}

test "a vote can't be set or reset, and isn't an effect" {
  var panel = voted_panel()
  expect panel.set(at(1), "high", true) fails :unknown_input("high")
  expect panel.reset(at(1), "high") fails :unknown_effect("high")
  expect panel.is_in_force("high") fails :unknown_effect("high")
  expect panel.hold("high") fails :unknown_effect("high")
  expect panel.latest_episode("high") fails :unknown_effect("high")
}
