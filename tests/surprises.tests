// What follows the rules but surprises people. README.md warns of each of these.

import interlock { Bypass, Panel, Standing }
import ./helpers { at, cell, episode, high, permit, shut_by_vote, voted_panel }

// Door is latched against shut, and at 1 the bypass p covers that until 10.
fn door_under_p() -> Panel {
  var panel = Panel.new(["door"], ["shut"], [cell("door", "shut", :latched)], at(0))
  panel.bypass(at(1), permit("p", "door", "shut", at(10)))
  panel
}

test "a vote trips on a handover in one instant, unless the clear is given first" {
  var panel = voted_panel()
  panel.set(at(1), "A", true)
  var cleared_first = copy panel

  panel.set(at(2), "B", true)
  panel.set(at(2), "A", false)
  expect panel.episodes() == [shut_by_vote(2, "high", ["A", "B"])]

  cleared_first.set(at(2), "A", false)
  cleared_first.set(at(2), "B", true)
  expect cleared_first.in_force() == [] and cleared_first.episodes() == []
}

test "a refused call doesn't move time, so a trip that's due waits for an advance" {
  var panel = door_under_p()
  panel.set(at(2), "door", true)
  expect panel.end_bypass(at(20), "p") fails :unknown_bypass("p")
  expect panel.now() == at(2) and panel.in_force() == []
  expect panel.bypasses() == [permit("p", "door", "shut", at(10))]
  panel.advance(at(20))
  expect panel.episodes() == [episode("shut", 10, none, ["door"], latched_by: ["door"])]
}

test "one timestamp far in the future ends every bypass, and makes later calls late" {
  var panel = door_under_p()
  far = at(1_000_000_000)
  expect panel.reset(far, "shut") == :not_latched
  expect panel.bypasses() == []
  expect panel.set(at(2), "door", true) fails :out_of_order(reached) and reached == far
  expect panel.in_force() == []
}

test "bypassing the causes of a vote's members keeps it off, and its standing doesn't show that" {
  cells = [
    cell("a", "A", :immediate),
    cell("b", "B", :immediate),
    cell("c", "C", :immediate),
    cell("high", "shut", :latched),
  ]

  var panel = Panel.new(["a", "b", "c"], ["A", "B", "C", "shut"], cells, at(0), [high()])
  panel.bypass(at(1), Bypass { name: "p", intersections: [("a", "A"), ("b", "B")], until: at(10) })
  for input in ["a", "b", "c"] { panel.set(at(2), input, true) }
  expect panel.in_force() == ["C"]
  expect panel.standing("high")
    == Standing { is_on: false, needed: 2, counting: ["C"], bypassed: [] }
  panel.advance(at(10))
  expect panel.latest_episode("shut") == shut_by_vote(10, "high", ["A", "B", "C"])
}

test "an input or an effect with no intersection is accepted, and does nothing" {
  var panel = Panel.new(["fire"], ["shut"], [], at(0))
  panel.set(at(1), "fire", true)
  expect not panel.is_in_force("shut")
}
