import interlock { Bypass, Panel, Standing }
import ./helpers { at, cell, episode, first_vote, high, permit }

// At 1, the bypass p starts to cover door against shut, and anything else that's given, until 10.
// Door comes on at 2.
fn door_open_under_p(also_covered: [(Text, Text)] = []) -> Panel {
  cells = [
    cell("high", "shut", :latched),
    cell("door", "shut", :latched),
    cell("door", "horn", :immediate),
  ]

  var panel = Panel.new(["A", "B", "C", "door"], ["shut", "horn"], cells, at(0), [high()])
  panel.bypass(at(1), p([("door", "shut")] + also_covered, until: at(10)))
  panel.set(at(2), "door", true)
  panel
}

fn p(intersections: [(Text, Text)], until: Moment) -> Bypass {
  Bypass { name: "p", intersections, until }
}

test "an extended bypass has no break, and its old end no longer matters" {
  var panel = door_open_under_p()
  panel.amend_bypass(at(5), p([("door", "shut")], until: at(20)))
  expect panel.next_deadline() == at(20)
  panel.advance(at(19))
  expect panel.in_force() == ["horn"]
  panel.advance(at(30))
  expect panel.episodes().filter(each => each.effect == "shut")
    == [episode("shut", 20, none, ["door"], latched_by: ["door"])]
}

test "a shortened bypass keeps its place, and ends at its new end" {
  var panel = door_open_under_p()
  q = permit("q", "A", "high", at(30))
  panel.bypass(at(3), q)
  panel.amend_bypass(at(5), p([("door", "shut")], until: at(7)))
  expect panel.bypasses() == [p([("door", "shut")], until: at(7)), q]
  panel.advance(at(9))
  expect panel.latest_episode("shut") == episode("shut", 7, none, ["door"], latched_by: ["door"])
}

test "an amendment adds and drops at once, and releases no latch" {
  var panel = door_open_under_p()
  panel.amend_bypass(at(5), p([("door", "horn")], until: at(10)))
  expect panel.latest_episode("horn")?.ended == at(5)
  expect panel.latest_episode("shut") == episode("shut", 5, none, ["door"], latched_by: ["door"])
  expect panel.reset(at(6), "shut") is :blocked(_)
  panel.amend_bypass(at(7), p([("door", "shut"), ("door", "horn")], until: at(10)))
  expect panel.in_force() == ["shut"]
  expect panel.reset(at(7), "shut") == :released
  expect panel.in_force() == []
}

test "what an amendment drops stays covered by another bypass" {
  var panel = door_open_under_p()
  panel.bypass(at(3), permit("q", "door", "shut", at(8)))
  panel.amend_bypass(at(5), p([("door", "horn")], until: at(20)))
  expect panel.in_force() == []
  panel.advance(at(9))
  expect panel.latest_episode("shut") == episode("shut", 8, none, ["door"], latched_by: ["door"])
}

test "a bypass moves from one member to the next with no state in between" {
  var panel = door_open_under_p(also_covered: [("A", "high")])
  panel.set(at(3), "A", true)
  panel.set(at(4), "B", true)
  panel.amend_bypass(at(5), p([("door", "shut"), ("B", "high")], until: at(20)))
  expect panel.latest_episode("shut") is none
  expect panel.standing("high")
    == Standing { is_on: false, needed: 2, counting: ["A"], bypassed: ["B"] }
  panel.advance(at(30))
  both: List<Text> = ["door", "high"]
  expect panel.latest_episode("shut")
    == episode("shut", 20, none, both, [first_vote("high", ["A", "B"])], latched_by: both)
}

test "an amendment with any fault is refused whole" {
  var panel = door_open_under_p()
  before = copy panel
  sound = p([("door", "shut")], until: at(20))
  expect panel.amend_bypass(at(1), Bypass { ..sound, name: "q" }) fails :out_of_order(_)
  expect panel.amend_bypass(at(5), Bypass { ..sound, name: "q" }) fails :unknown_bypass("q")
  expect panel.amend_bypass(at(10), sound) fails :unknown_bypass("p")
  expect panel.amend_bypass(at(5), p([], at(20))) fails :empty_bypass("p")
  expect panel.amend_bypass(at(5), Bypass { ..sound, until: at(5) }) fails :bypass_already_over("p")
  expect panel.amend_bypass(at(5), p([("A", "shut")], at(20))) fails :unmarked("A", "shut")
  expect panel.amend_bypass(at(5), p([("door", "high")], at(20))) fails :not_a_member(
    "door",
    "high",
  )
  expect panel.amend_bypass(
    at(5),
    p([("door", "shut"), ("door", "fan")], at(20)),
  ) fails :unknown_effect("fan")
  expect panel.bypass(at(5), sound) fails :bypass_name_in_use("p")
  expect panel == before
}

test "being late, and then being unknown, comes before any other fault of an amendment" {
  var panel = door_open_under_p()
  faulty = each(p([], at(20)), p([("door", "shut")], at(1)), p([("A", "shut")], at(20)))
  expect panel.amend_bypass(at(1), faulty) fails :out_of_order(reached) and reached == at(2)
  expect panel.amend_bypass(at(10), faulty) fails :unknown_bypass("p")
}

test "an amendment is refused if, with the others in force at its time, it leaves too few members" {
  var panel = door_open_under_p()
  panel.bypass(at(3), permit("q", "A", "high", at(8)))
  before = copy panel
  moved = p([("B", "high")], until: at(20))
  expect panel.amend_bypass(at(8) - 1us, moved) fails :too_few_members("high")
  expect panel.amend_bypass(
    at(8),
    p([("B", "high"), ("C", "high")], at(20)),
  ) fails :too_few_members("high")
  expect panel == before
  panel.amend_bypass(at(8), moved)
  expect panel.bypasses() == [moved] and panel.standing("high").bypassed == ["B"]
}

test "a member that an amendment drops stays out of its vote while another bypass names it" {
  var panel = door_open_under_p(also_covered: [("A", "high")])
  panel.bypass(at(3), permit("q", "A", "high", at(8)))
  expect panel.amend_bypass(at(5), p([("B", "high")], at(20))) fails :too_few_members("high")
}
