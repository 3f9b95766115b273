// What an episode says about the latching of its effect.

import interlock { Episode, Panel }
import ./helpers { at, cell, episode, high, permit }

// Test is immediate against shut, gas and fire are latched, and high is latched after 3 seconds.
fn plant() -> Panel {
  cells = [
    cell("test", "shut", :immediate),
    cell("gas", "shut", :latched),
    cell("fire", "shut", :latched),
    cell("high", "shut", :latched_after(3s)),
  ]

  Panel.new(["test", "gas", "fire", "A", "B", "C"], ["shut"], cells, at(0), [high()])
}

test "an episode says what latched its effect, though another cause came first" {
  var panel = plant()
  panel.set(at(1), "test", true)
  expect panel.latest_episode("shut") == episode("shut", 1, none, ["test"])
  panel.set(at(2), "gas", true)
  panel.set(at(3), "gas", false)
  panel.set(at(4), "test", false)
  by_gas = episode("shut", 1, none, ["test"], latched_by: ["gas"], latched: 2)
  expect panel.latest_episode("shut") == by_gas
  panel.set(at(5), "fire", true)
  panel.set(at(6), "fire", false)
  expect panel.reset(at(7), "shut") == :released
  panel.advance(at(8))
  expect panel.take_ended_episodes() == [Episode { ..by_gas, ended: at(7) }]
}

test "a bypass's end and a vote's delay can latch together, between two calls" {
  var panel = plant()
  panel.set(at(1), "test", true)
  for input in ["A", "B"] { panel.set(at(2), input, true) }
  panel.bypass(at(2), permit("p", "gas", "shut", at(5)))
  panel.bypass(at(2), permit("q", "fire", "shut", at(9)))
  for input in ["gas", "fire"] { panel.set(at(3), input, true) }
  panel.advance(at(10))
  expect panel.episodes()
    == [episode("shut", 1, none, ["test"], latched_by: ["gas", "high"], latched: 5)]
}

test "two episodes of one instant each keep what latched them" {
  var panel = plant()
  for is_on in [true, false] {
    for input in ["gas", "test"] { panel.set(at(1), input, is_on) }
  }

  expect panel.reset(at(1), "shut") == :released
  panel.set(at(1), "fire", true)
  expect panel.episodes() == [
    episode("shut", 1, 1, ["test", "gas"], latched_by: ["gas"]),
    episode("shut", 1, none, ["fire"], latched_by: ["fire"]),
  ]
}

test "each cause that calls in the latch's instant is listed once, and no later one is" {
  var panel = plant()
  panel.set(at(1), "test", true)
  for is_on in [true, false, true, false] { panel.set(at(2), "fire", is_on) }
  lateness = each(0us, 1us)
  panel.set(at(2) + lateness, "gas", true)
  latched_by: List<Text> = if lateness == 0us { ["gas", "fire"] } else { ["fire"] }
  expect panel.episodes()
    == [episode("shut", 1, none, ["test"], latched_by: latched_by, latched: 2)]
}
