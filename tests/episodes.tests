import ./helpers { at, cell, episode, panel_of, permit }

test "causes in one instant are all first, in either order, and a later one isn't" {
  var panel = panel_of(["a", "b", "c"].map(input => cell(input, "x", :latched)))
  expect panel.latest_episode("x") is none
  for input in each(["a", "b"], ["b", "a"]) { panel.set(at(1), input, true) }
  panel.set(at(1) + 1us, "c", true)
  panel.set(at(2), "a", false)
  expect panel.episodes() == [episode("x", 1, none, ["a", "b"], latched_by: ["a", "b"])]
}

test "a delay, a bypass's end and a chain can all tie" {
  var panel = panel_of([
    cell("a", "x", :delayed(5s)),
    cell("b", "x", :immediate),
    cell("c", "y", :immediate),
    cell("y", "x", :latched),
  ])

  panel.bypass(at(0), permit("p", "b", "x", at(5)))
  panel.set(at(0), "a", true)
  panel.set(at(1), "b", true)
  panel.set(at(5), "c", true)
  expect panel.latest_episode("x") == episode("x", 5, none, ["a", "b", "y"], latched_by: ["y"])
}

test "a cause that's bypassed, or still in its delay, isn't first" {
  var panel =
    panel_of([cell("a", "x", :delayed(5s)), cell("b", "x", :immediate), cell("c", "x", :immediate)])

  panel.bypass(at(0), permit("p", "b", "x", at(9)))
  for input in ["a", "b", "c"] { panel.set(at(1), input, true) }
  panel.advance(at(60))
  expect panel.episodes() == [episode("x", 1, none, ["c"])]
}

test "episodes that start between calls have their own times" {
  var panel = panel_of([cell("a", "y", :delayed(5s)), cell("y", "x", :delayed(3s))])
  panel.set(at(0), "a", true)
  panel.set(at(60), "a", false)
  expect panel.episodes() == [episode("y", 5, 60, ["a"]), episode("x", 8, 60, ["y"])]
}

test "a handover from one cause to another is one episode, in either order" {
  var panel =
    panel_of([cell("a", "x", :immediate), cell("b", "x", :immediate), cell("x", "y", :delayed(5s))])

  panel.set(at(0), "a", true)
  for input in each(["a", "b"], ["b", "a"]) { panel.set(at(2), input, input == "b") }
  panel.advance(at(9))
  expect panel.episodes() == [episode("x", 0, none, ["a"]), episode("y", 5, none, ["x"])]
}

test "a trip after a reset has its own first cause, even in the same instant" {
  var panel = panel_of([cell("a", "x", :latched), cell("b", "x", :latched)])
  panel.set(at(1), "a", true)
  panel.set(at(2), "a", false)
  expect panel.reset(at(3), "x") == :released
  panel.set(at(3), "b", true)
  expect panel.episodes() == [
    episode("x", 1, 3, ["a"], latched_by: ["a"]),
    episode("x", 3, none, ["b"], latched_by: ["b"]),
  ]
}

test "the latest episode is the last one, whether or not it has ended" {
  var panel = panel_of([cell("a", "x", :immediate), cell("b", "x", :immediate)])
  panel.set(at(1), "a", true)
  panel.set(at(2), "a", false)
  panel.set(at(3), "b", true)
  expect panel.latest_episode("x") == episode("x", 3, none, ["b"])
  panel.set(at(4), "b", false)
  expect panel.latest_episode("x") == episode("x", 3, 4, ["b"])
  expect panel.latest_episode("a") fails :unknown_effect("a")
}

test "an episode is handed over once, when it can no longer change" {
  var panel = panel_of([cell("a", "x", :immediate), cell("a", "y", :latched)])
  panel.set(at(1), "a", true)
  panel.set(at(2), "a", false)
  expect panel.take_ended_episodes() == []
  panel.advance(at(3))
  expect panel.take_ended_episodes() == [episode("x", 1, 2, ["a"])]
  expect panel.take_ended_episodes() == []
  expect panel.episodes() == [episode("y", 1, none, ["a"], latched_by: ["a"])]
}

test "ended episodes are handed over in the order in which they started" {
  var panel = panel_of([cell("a", "y", :immediate), cell("b", "x", :immediate)])
  panel.set(at(1), "a", true)
  panel.set(at(2), "b", true)
  panel.set(at(3), "b", false)
  panel.set(at(4), "a", false)
  panel.advance(at(5))
  expect panel.take_ended_episodes() == [episode("y", 1, 4, ["a"]), episode("x", 2, 3, ["b"])]
  expect panel.latest_episode("x") is none and panel.latest_episode("y") is none
}
