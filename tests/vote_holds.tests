import interlock { Hold, Vote, VoteToClear }
import ./helpers { at, cell, high, permit, voted_panel }

fn of_high(must_go_off: Int, members: [Text]) -> VoteToClear {
  VoteToClear { vote: "high", members, must_go_off }
}

test "a hold says how many of a vote's members must go off, and the rest may stay on" {
  var panel = voted_panel()
  for (second, input) in [(1, "A"), (2, "B"), (2, "C")] { panel.set(at(second), input, true) }
  expect panel.reset(at(4), "shut") == :blocked(Hold {
    effect: "shut",
    is_latched: true,
    blockers: ["high"],
    inputs_to_clear: [],
    resets_first: [],
    votes_to_clear: [of_high(2, ["A", "B", "C"])],
  })

  panel.set(at(5), "B", false)
  expect panel.hold("shut")?.votes_to_clear == [of_high(1, ["A", "C"])]
  panel.set(at(6), "A", false)
  expect panel.hold("shut") is some(Hold { blockers: [], votes_to_clear: [], .. })
  expect panel.reset(at(6), "shut") == :released
}

test "a hold finds a vote through a chain of effects, and doesn't trace through it" {
  both = Vote { name: "both", members: ["high", "armed"], needed: 2 }
  cells = [
    cell("M", "armed", :latched),
    cell("both", "shut", :latched),
    cell("shut", "horn", :immediate),
    cell("C", "horn", :immediate),
  ]

  var panel = voted_panel(cells, [high(), both])
  for (second, input) in [(1, "M"), (3, "A"), (4, "C")] { panel.set(at(second), input, true) }
  expect panel.hold("horn") == Hold {
    effect: "horn",
    is_latched: false,
    blockers: ["shut", "C"],
    inputs_to_clear: ["C"],
    resets_first: ["shut"],
    votes_to_clear: [VoteToClear { vote: "both", members: ["high", "armed"], must_go_off: 1 }],
  }
}

test "a vote that holds an effect in two ways is listed once, without its bypassed members" {
  var panel = voted_panel([
    cell("high", "shut", :latched),
    cell("high", "horn", :immediate),
    cell("shut", "horn", :immediate),
  ])

  for input in ["A", "B", "C"] { panel.set(at(1), input, true) }
  panel.bypass(at(2), permit("p", "B", "high", at(9)))
  expect panel.hold("horn")?.votes_to_clear == [of_high(1, ["A", "C"])]
}

test "a bypass lets a reset through by turning a vote off, or by covering its intersection" {
  (cause, effect) = each(("A", "high"), ("high", "shut"))
  var panel = voted_panel()
  for input in ["A", "B"] { panel.set(at(1), input, true) }
  panel.bypass(at(2), permit("p", cause, effect, at(9)))
  expect panel.hold("shut")?.votes_to_clear == []
  expect panel.reset(at(3), "shut") == :released
}
