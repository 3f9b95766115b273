import interlock { Panel, Vote }
import ./helpers { at, cell, episode, first_vote, high, permit, shut_by_vote, voted_panel }

test "an episode keeps the members that counted in its first instant, and no later one" {
  var panel = voted_panel()
  panel.set(at(1), "A", true)
  panel.set(at(2), "B", true)
  third = each(2, 3)
  panel.set(at(third), "C", true)
  members: List<Text> = if third == 2 { ["A", "B", "C"] } else { ["A", "B"] }
  expect panel.latest_episode("shut") == shut_by_vote(2, "high", members)
}

test "a member that clears in that instant is kept, but one that counts while the vote is off isn't" {
  var panel = voted_panel(votes: [Vote { ..high(), members: ["C", "B", "A"] }])
  for input in ["A", "B"] { panel.set(at(1), input, true) }
  for input in ["A", "B"] { panel.set(at(1), input, false) }
  panel.set(at(1), "C", true)
  expect panel.latest_episode("shut") == shut_by_vote(1, "high", ["B", "A"])
}

test "a member that counts only while the vote's intersection is bypassed isn't kept" {
  var panel = voted_panel()
  for input in ["A", "B"] { panel.set(at(1), input, true) }
  panel.bypass(at(1), permit("p", "high", "shut", at(9)))
  panel.set(at(1), "C", true)
  expect panel.latest_episode("shut") == shut_by_vote(1, "high", ["A", "B"])
}

test "a bypassed member is kept only if its bypass has ended" {
  var panel = voted_panel()
  panel.bypass(at(1), permit("p", "A", "high", at(10)))
  panel.set(at(2), "A", true)
  panel.set(at(3), "B", true)
  var tripped_early = copy panel
  panel.advance(at(20))
  expect panel.latest_episode("shut") == shut_by_vote(10, "high", ["A", "B"])
  tripped_early.set(at(4), "C", true)
  tripped_early.advance(at(20))
  expect tripped_early.latest_episode("shut") == shut_by_vote(4, "high", ["B", "C"])
}

test "a delayed vote keeps the members that count when its delay runs out" {
  var panel = voted_panel([cell("high", "shut", :latched_after(3s))])
  for input in ["A", "B"] { panel.set(at(0), input, true) }
  panel.set(at(2), "A", false)
  panel.set(at(2), "C", true)
  panel.set(at(5), "C", false)
  expect panel.latest_episode("shut") == shut_by_vote(3, "high", ["B", "C"])
}

test "a vote of votes keeps its own members, and not theirs" {
  both = Vote { name: "both", members: ["high", "armed"], needed: 2 }
  var panel =
    voted_panel([cell("M", "armed", :latched), cell("both", "shut", :latched)], [high(), both])
  for (second, input) in [(1, "M"), (3, "A"), (4, "C")] { panel.set(at(second), input, true) }
  expect panel.latest_episode("shut") == shut_by_vote(4, "both", ["high", "armed"])
}

test "votes that tie each keep their own members" {
  other = Vote { name: "other", members: ["M", "B"], needed: 1 }
  causes: List<Text> = ["B", "high", "other"]
  var panel = voted_panel(causes.map(cause => cell(cause, "shut", :latched)), [high(), other])
  for input in ["A", "B"] { panel.set(at(1), input, true) }
  first_votes = [first_vote("high", ["A", "B"]), first_vote("other", ["B"])]
  expect panel.latest_episode("shut")
    == episode("shut", 1, none, causes, first_votes, latched_by: causes)
}

test "a wide vote's first members are kept as it declares them, however they come and go" {
  members = List.filled_by(130, n => "m{n + 1}")
  votes = [Vote { name: "some", members, needed: 3 }]
  var panel = Panel.new(members, ["shut"], [cell("some", "shut", :latched)], at(0), votes)
  for member in ["m130", "m65", "m64"] { panel.set(at(1), member, true) }
  panel.set(at(1), "m65", false)
  panel.set(at(1), "m1", true)
  panel.set(at(2), "m129", true)
  expect panel.episodes() == [shut_by_vote(1, "some", ["m1", "m64", "m65", "m130"])]
}
