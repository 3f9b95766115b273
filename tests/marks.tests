import ./helpers { at, cell, panel_of }

test "an immediate effect is on while any of its causes is" {
  var panel = panel_of([cell("a", "x", :immediate), cell("b", "x", :immediate)])
  expect panel.in_force() == []
  panel.set(at(1), "a", true)
  panel.set(at(2), "b", true)
  panel.set(at(3), "a", false)
  expect panel.in_force() == ["x"] and panel.is_in_force("x") and not panel.is_in_force("y")
  panel.set(at(4), "b", false)
  expect panel.in_force() == []
}

test "a delayed effect comes on exactly when its delay runs out, and goes off with its cause" {
  var panel = panel_of([cell("a", "x", :delayed(5s))])
  panel.set(at(1), "a", true)
  panel.set(at(3), "a", true)
  panel.advance(at(6) - 1us)
  expect panel.in_force() == [] and panel.next_deadline() == at(6)
  panel.advance(at(6))
  expect panel.in_force() == ["x"] and panel.next_deadline() is none
  panel.set(at(7), "a", false)
  expect panel.in_force() == []
}

test "a delay is kept to the microsecond, however short or long it is" {
  delay = each(1us, 500ms, 1.5s, 3h, 100_000h + 1us)
  var panel = panel_of([cell("a", "x", :delayed(delay))])
  panel.set(at(1), "a", true)
  expect panel.next_deadline() == at(1) + delay
  panel.advance(at(1) + delay - 1us)
  expect panel.in_force() == []
  panel.advance(at(1) + delay)
  expect panel.in_force() == ["x"]
}

test "a break restarts a delay, unless it takes no time" {
  var panel = panel_of([cell("a", "x", :delayed(5s))])
  panel.set(at(0), "a", true)
  panel.set(at(1), "a", false)
  expect panel.next_deadline() is none
  panel.set(at(2), "a", true)
  panel.set(at(3), "a", false)
  panel.set(at(3), "a", true)
  expect panel.next_deadline() == at(7)
}

test "a latch catches even a pulse that takes no time" {
  var panel = panel_of([cell("a", "x", :latched)])
  panel.set(at(1), "a", true)
  panel.set(at(1), "a", false)
  panel.advance(at(1_000_000))
  expect panel.in_force() == ["x"]
}

test "effects cause others in the same instant, whatever order they're declared in" {
  var panel =
    panel_of([cell("y", "x", :immediate), cell("z", "y", :delayed(0s)), cell("a", "z", :immediate)])

  panel.set(at(1), "a", true)
  expect panel.in_force() == ["z", "y", "x"]
  panel.set(at(2), "a", false)
  expect panel.in_force() == []
}

test "delays in a chain add up, though no call comes between them" {
  var panel = panel_of([cell("a", "x", :delayed(5s)), cell("x", "y", :delayed(3s))])
  panel.set(at(0), "a", true)
  panel.advance(at(7))
  expect panel.in_force() == ["x"] and panel.next_deadline() == at(8)
}

test "a cause that lasts for just its delay still trips" {
  var panel = panel_of([cell("a", "x", :delayed(5s)), cell("x", "y", :latched)])
  panel.set(at(0), "a", true)
  panel.set(at(5), "a", false)
  expect panel.in_force() == ["y"]
}

test "a delay that ends after the last Moment never runs out" {
  last = Moment.checked_from_micros(1 << 59) else panic("it's in range")
  var panel = panel_of([cell("a", "x", :delayed(2s)), cell("a", "y", :delayed(1s))])
  panel.set(last - 1s, "a", true)
  panel.advance(last)
  expect panel.in_force() == ["y"] and panel.next_deadline() is none
}

test "a change that's late or misnamed is refused, and doesn't move the clock" {
  var panel = panel_of([cell("a", "x", :immediate)])
  panel.advance(at(5))
  expect panel.set(at(4), "a", true) fails :out_of_order(_)
  expect panel.advance(at(4)) fails :out_of_order(reached) and reached == at(5)
  expect panel.set(at(6), "d", true) fails :unknown_input("d")
  expect panel.set(at(6), "x", true) fails :unknown_input("x")
  expect panel.is_in_force("a") fails :unknown_effect("a")
  expect panel.now() == at(5) and panel.in_force() == []
}
