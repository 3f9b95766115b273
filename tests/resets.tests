import interlock { Hold, Mark }
import ./helpers { at, cell, panel_of }

test "a reset is blocked until the cause clears, and a blocked one isn't remembered" {
  var panel = panel_of([cell("a", "x", :latched)])
  panel.set(at(1), "a", true)
  expect panel.reset(at(2), "x") is :blocked(Hold { blockers: ["a"], .. })
  panel.set(at(3), "a", false)
  expect panel.hold("x") is some(Hold { is_latched: true, blockers: [], .. })
  expect panel.reset(at(4), "x") == :released
  expect panel.in_force() == [] and panel.hold("x") is none
  expect panel.reset(at(5), "x") == :not_latched
}

test "every kind of cause blocks a reset, even one whose delay is running" {
  mark = each(:immediate, :latched, :delayed(1h), :latched_after(1h), Mark.blocks_reset)
  var panel = panel_of([cell("a", "x", :latched), cell("b", "x", mark)])
  panel.set(at(1), "a", true)
  panel.set(at(2), "a", false)
  panel.set(at(3), "b", true)
  expect panel.reset(at(4), "x") is :blocked(Hold { blockers: ["b"], .. })
}

test "a cause that only blocks a reset never trips" {
  var panel = panel_of([cell("a", "x", :blocks_reset), cell("b", "x", :latched)])
  panel.set(at(1), "a", true)
  expect panel.in_force() == [] and panel.next_deadline() is none
}

test "only a latched intersection latches its effect" {
  var panel = panel_of([cell("a", "x", :latched), cell("b", "x", :immediate)])
  panel.set(at(1), "b", true)
  expect panel.reset(at(2), "x") == :not_latched
  expect panel.hold("x") is some(Hold { is_latched: false, blockers: ["b"], .. })
  panel.set(at(3), "b", false)
  expect panel.in_force() == []
}

test "a reset releases what only follows the effect, but no other latch" {
  var panel =
    panel_of([cell("a", "x", :latched), cell("x", "y", :immediate), cell("x", "z", :latched)])

  panel.set(at(1), "a", true)
  panel.set(at(2), "a", false)
  expect panel.reset(at(3), "x") == :released
  expect panel.in_force() == ["z"]
}

test "a hold traces a chain back to the inputs to clear and the latches to reset" {
  var panel = panel_of([
    cell("a", "x", :latched),
    cell("x", "y", :immediate),
    cell("b", "y", :delayed(1h)),
    cell("y", "z", :latched),
    cell("c", "z", :blocks_reset),
  ])

  for input in ["a", "b", "c"] { panel.set(at(1), input, true) }

  // b isn't listed, since it doesn't hold y yet and y has no latch.
  expect panel.holds().map(hold => hold.effect) == ["x", "y", "z"]
  expect panel.hold("z") == Hold {
    effect: "z",
    is_latched: true,
    blockers: ["y", "c"],
    inputs_to_clear: ["a", "c"],
    resets_first: ["x"],
  }
}

test "an effect with no latch lists only its own causes as blockers" {
  var panel = panel_of([cell("a", "x", :latched), cell("x", "y", :immediate)])
  panel.set(at(1), "a", true)
  expect panel.hold("y") == Hold {
    effect: "y",
    is_latched: false,
    blockers: ["x"],
    inputs_to_clear: ["a"],
    resets_first: ["x"],
  }
}

test "a hold's list is for the present, and grows if a delay runs out meanwhile" {
  var panel =
    panel_of([cell("a", "x", :immediate), cell("b", "x", :delayed(5s)), cell("x", "y", :latched)])
  for input in ["a", "b"] { panel.set(at(1), input, true) }
  expect panel.hold("y") is some(Hold { inputs_to_clear: ["a"], .. })
  panel.set(at(2), "a", false)
  expect panel.reset(at(6), "y") is :blocked(Hold { inputs_to_clear: ["b"], .. })
}

test "a delay that's running upstream doesn't block a reset, and trips the effect again" {
  var panel =
    panel_of([cell("a", "x", :immediate), cell("b", "x", :delayed(5s)), cell("x", "y", :latched)])
  for input in ["a", "b"] { panel.set(at(1), input, true) }
  panel.set(at(2), "a", false)
  expect panel.reset(at(3), "y") == :released
  panel.advance(at(9))
  expect panel.is_in_force("y") and panel.latest_episode("y")?.started == at(6)
}

test "a reset that's late or misnamed is refused" {
  var panel = panel_of([cell("a", "x", :latched)])
  panel.set(at(1), "a", true)
  panel.set(at(5), "a", false)
  expect panel.reset(at(4), "x") fails :out_of_order(_)
  expect panel.reset(at(6), "a") fails :unknown_effect("a")
  expect panel.hold("w") fails :unknown_effect("w")
  expect panel.now() == at(5) and panel.in_force() == ["x"]
}
