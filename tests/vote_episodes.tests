import interlock { Episode, FirstVote, Panel, Vote }
import ./helpers { at, cell, high, permit, voted_panel }

// Checks that shut's latest episode is still open, and that one vote alone started and latched it.
fn expect_trip(panel: Panel, started: Int, vote: Str, members: [Text]) {
  expect panel.latest_episode("shut") == Episode {
    effect: "shut",
    started: at(started),
    ended: none,
    first_causes: [vote],
    first_votes: [FirstVote { vote, members }],
    latched: at(started),
    latched_by: [vote],
  }
}

test "an episode keeps the members that counted in its first instant, and no later one" {
  var panel = voted_panel()
  panel.set(at(1), "A", true)
  panel.set(at(2), "B", true)
  third = each(2, 3)
  panel.set(at(third), "C", true)
  expect_trip(panel, 2, "high", if third == 2 { ["A", "B", "C"] } else { ["A", "B"] })
}

test "a member that clears in that instant is kept, but one that counts while the vote is off isn't" {
  var panel = voted_panel(votes: [Vote { ..high(), members: ["C", "B", "A"] }])
  for input in ["A", "B"] { panel.set(at(1), input, true) }
  for input in ["A", "B"] { panel.set(at(1), input, false) }
  panel.set(at(1), "C", true)
  expect_trip(panel, 1, "high", ["B", "A"])
}

test "a member that counts only while the vote's intersection is bypassed isn't kept" {
  var panel = voted_panel()
  for input in ["A", "B"] { panel.set(at(1), input, true) }
  panel.bypass(at(1), permit("p", "high", "shut", at(9)))
  panel.set(at(1), "C", true)
  expect_trip(panel, 1, "high", ["A", "B"])
}

test "a bypassed member is kept only if its bypass has ended" {
  var panel = voted_panel()
  panel.bypass(at(1), permit("p", "A", "high", at(10)))
  panel.set(at(2), "A", true)
  panel.set(at(3), "B", true)
  var tripped_early = copy panel
  panel.advance(at(20))
  expect_trip(panel, 10, "high", ["A", "B"])
  tripped_early.set(at(4), "C", true)
  tripped_early.advance(at(20))
  expect_trip(tripped_early, 4, "high", ["B", "C"])
}

test "a delayed vote keeps the members that count when its delay runs out" {
  var panel = voted_panel([cell("high", "shut", :latched_after(3s))])
  for input in ["A", "B"] { panel.set(at(0), input, true) }
  panel.set(at(2), "A", false)
  panel.set(at(2), "C", true)
  panel.set(at(5), "C", false)
  expect_trip(panel, 3, "high", ["B", "C"])
}

test "a vote of votes keeps its own members, and not theirs" {
  both = Vote { name: "both", members: ["high", "armed"], needed: 2 }
  var panel =
    voted_panel([cell("M", "armed", :latched), cell("both", "shut", :latched)], [high(), both])
  for (second, input) in [(1, "M"), (3, "A"), (4, "C")] { panel.set(at(second), input, true) }
  expect_trip(panel, 4, "both", ["high", "armed"])
}

test "votes that tie each keep their own members" {
  other = Vote { name: "other", members: ["M", "B"], needed: 1 }
  causes: List<Text> = ["B", "high", "other"]
  var panel = voted_panel(causes.map(cause => cell(cause, "shut", :latched)), [high(), other])
  for input in ["A", "B"] { panel.set(at(1), input, true) }
  expect panel.latest_episode("shut") is some(episode)
    and episode.first_causes == causes
    and episode.first_votes == [
      FirstVote { vote: "high", members: ["A", "B"] },
      FirstVote { vote: "other", members: ["B"] },
    ]
}
