import interlock { Bypass, Standing, Vote }
import ./helpers { at, cell, high, permit, voted_panel }

test "a bypassed member doesn't count until its bypass ends, and still trips its own effects" {
  var panel = voted_panel([cell("high", "shut", :latched), cell("A", "alarm", :immediate)])
  panel.bypass(at(1), permit("p", "A", "high", at(10)))
  panel.set(at(2), "A", true)
  panel.set(at(3), "B", true)
  expect panel.in_force() == ["alarm"] and panel.bypasses() == [permit("p", "A", "high", at(10))]
  expect panel.standing("high")
    == Standing { is_on: false, needed: 2, counting: ["B"], bypassed: ["A"] }
  panel.advance(at(20))
  expect panel.latest_episode("shut")?.started == at(10)
}

test "a bypass takes a member out of one vote alone" {
  var panel = voted_panel(votes: [high(), Vote { ..high(), name: "other" }])
  panel.bypass(at(1), permit("p", "A", "high", at(10)))
  expect panel.standing("high").bypassed == ["A"] and panel.standing("other").bypassed == []
  for input in ["A", "B"] { panel.set(at(2), input, true) }
  expect not panel.standing("high").is_on and panel.standing("other").is_on
}

test "a bypass is refused whole if, with those in force at its time, it leaves too few members" {
  var panel = voted_panel()
  panel.bypass(at(1), permit("first", "A", "high", at(10)))
  before = copy panel
  mixed = Bypass { name: "p", intersections: [("high", "shut"), ("B", "high")], until: at(8) }
  expect panel.bypass(at(2), mixed) fails :too_few_members("high")
  expect panel == before and panel.now() == at(1)
  panel.bypass(at(2), Bypass { ..mixed, intersections: [("A", "high"), ("high", "shut")] })
  expect panel.bypass(at(10) - 1us, permit("last", "B", "high", at(20))) fails :too_few_members(_)
  panel.bypass(at(10), permit("last", "B", "high", at(20)))
  expect panel.standing("high").bypassed == ["B"]
}

test "one bypass can't take out too many members, but may name one twice" {
  var panel = voted_panel()
  two = Bypass { name: "p", intersections: [("A", "high"), ("B", "high")], until: at(9) }
  expect panel.bypass(at(1), two) fails :too_few_members("high")
  panel.bypass(at(1), Bypass { ..two, intersections: [("A", "high"), ("A", "high")] })
  expect panel.standing("high").bypassed == ["A"]
}

test "a bypass has to name a member of the vote" {
  var panel = voted_panel()
  expect panel.bypass(at(1), permit("p", "M", "high", at(9))) fails :not_a_member("M", "high")
  expect panel.bypass(at(1), permit("p", "A", "shut", at(9))) fails :unmarked("A", "shut")
}

test "a member's bypass restarts the vote's delay, but a bypass of its intersection doesn't" {
  (cause, effect, latches) = each(("A", "high", 13), ("high", "shut", 10))
  var panel = voted_panel([cell("high", "shut", :latched_after(3s))])
  for input in ["A", "B"] { panel.set(at(0), input, true) }
  panel.bypass(at(2), permit("p", cause, effect, at(10)))
  panel.advance(at(20))
  expect panel.latest_episode("shut")?.started == at(latches)
}

test "a bypass that turns a vote off for no time doesn't restart its delay" {
  var panel = voted_panel([cell("high", "shut", :latched_after(3s))])
  for input in ["A", "B"] { panel.set(at(0), input, true) }
  panel.bypass(at(2), permit("p", "A", "high", at(10)))
  if each(true, false) { panel.set(at(2), "C", true) } else { panel.end_bypass(at(2), "p") }
  panel.advance(at(20))
  expect panel.latest_episode("shut")?.started == at(3)
}

test "moving a bypass between members restarts the delay only if the vote is off for a time" {
  (c_comes_on, latches) = each((1, 3), (2, 3), (3, 6))
  var panel = voted_panel([cell("high", "shut", :latched_after(3s))])
  panel.bypass(at(0), permit("p", "C", "high", at(10)))
  for input in ["A", "B"] { panel.set(at(0), input, true) }
  if c_comes_on < 2 { panel.set(at(c_comes_on), "C", true) }
  panel.amend_bypass(at(2), permit("p", "A", "high", at(10)))
  if c_comes_on >= 2 { panel.set(at(c_comes_on), "C", true) }
  panel.advance(at(20))
  expect panel.latest_episode("shut")?.started == at(latches)
}

test "a refusal about a vote says what's wrong, by name" {
  var panel = voted_panel()
  two = Bypass { name: "p", intersections: [("A", "high"), ("B", "high")], until: at(9) }
  (bypass, message) = each(
    (two, "the bypass would leave high fewer members than it needs"),
    (permit("p", "A", "shut", at(9)), "A isn't marked against shut"),
    (permit("p", "shut", "high", at(9)), "shut isn't a member of high"),
  )

  expect panel.bypass(at(1), bypass) fails error and "{error}" == message
  expect panel.standing("A") fails error and "{error}" == "A isn't a declared vote"
}
