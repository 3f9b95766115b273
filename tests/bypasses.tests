import interlock { Bypass }
import ./helpers { at, cell, panel_of, permit }

test "a bypass covers neither the rest of its row nor the rest of its column" {
  var panel =
    panel_of([cell("a", "x", :immediate), cell("a", "y", :immediate), cell("b", "x", :immediate)])

  panel.set(at(1), "a", true)
  panel.bypass(at(2), permit("p", "a", "x", at(10)))
  expect panel.in_force() == ["y"]
  panel.set(at(3), "b", true)
  expect panel.in_force() == ["x", "y"]
}

test "a bypass ends exactly on time" {
  var panel = panel_of([cell("a", "x", :immediate)])
  panel.bypass(at(0), permit("p", "a", "x", at(10)))
  panel.set(at(1), "a", true)
  panel.advance(at(10) - 1us)
  expect panel.in_force() == [] and panel.next_deadline() == at(10)
  expect panel.bypasses() == [permit("p", "a", "x", at(10))]
  panel.advance(at(10))
  expect panel.in_force() == ["x"] and panel.bypasses() == []
}

test "a cause latches if it lasts to the end of its bypass, though no call comes then" {
  var panel = panel_of([cell("a", "x", :latched)])
  panel.bypass(at(0), permit("p", "a", "x", at(10)))
  panel.set(at(1), "a", true)
  cleared = each(9, 10, 11)
  panel.set(at(cleared), "a", false)
  panel.advance(at(20))
  expect panel.is_in_force("x") == (cleared >= 10)
}

test "a delay runs during a bypass" {
  var panel = panel_of([cell("a", "x", :delayed(5s))])
  panel.bypass(at(0), permit("p", "a", "x", at(10)))
  panel.set(at(1), "a", true)
  panel.advance(at(9))
  expect panel.in_force() == []
  panel.advance(at(10))
  expect panel.in_force() == ["x"]
}

test "a bypass releases no latch, but allows a reset until it ends" {
  var panel = panel_of([cell("a", "x", :latched)])
  panel.set(at(1), "a", true)
  panel.bypass(at(2), permit("p", "a", "x", at(10)))
  expect panel.in_force() == ["x"]
  expect panel.reset(at(9), "x") == :released
  expect panel.reset(at(10), "x") is :blocked(_)
}

test "ending one of two bypasses leaves the other's cover" {
  var panel = panel_of([cell("a", "x", :latched)])
  panel.bypass(at(0), permit("short", "a", "x", at(5)))
  panel.bypass(at(0), permit("long", "a", "x", at(20)))
  panel.bypass(at(0), permit("canceled", "a", "x", at(30)))
  panel.set(at(1), "a", true)
  panel.end_bypass(at(2), "canceled")
  panel.advance(at(6))
  expect panel.in_force() == []
  panel.end_bypass(at(7), "long")
  expect panel.in_force() == ["x"]
}

test "a bypass that starts just as another ends comes too late to stop a trip" {
  var panel = panel_of([cell("a", "x", :latched)])
  panel.bypass(at(0), permit("first", "a", "x", at(10)))
  panel.set(at(1), "a", true)
  renewed = each(at(10) - 1us, at(10))
  panel.bypass(renewed, permit("second", "a", "x", at(20)))
  panel.advance(at(11))
  expect panel.is_in_force("x") == (renewed == at(10))
}

test "a bypass's name is taken until it ends" {
  var panel = panel_of([cell("a", "x", :immediate)])
  panel.bypass(at(0), permit("p", "a", "x", at(5)))
  expect panel.bypass(at(4), permit("p", "a", "x", at(9))) fails :bypass_name_in_use("p")
  expect panel.end_bypass(at(5), "p") fails :unknown_bypass("p")
  panel.bypass(at(5), permit("p", "a", "x", at(9)))
  expect panel.bypasses() == [permit("p", "a", "x", at(9))]
}

test "a bypass with any fault is refused whole" {
  var panel = panel_of([cell("a", "x", :immediate)])
  panel.set(at(1), "a", true)
  partly_right = Bypass { name: "p", intersections: [("a", "x"), ("b", "x")], until: at(9) }
  expect panel.bypass(at(2), partly_right) fails :unmarked("b", "x")
  expect panel.bypass(at(2), Bypass { ..partly_right, intersections: [] }) fails :empty_bypass("p")
  expect panel.bypass(at(2), permit("p", "a", "w", at(9))) fails :unknown_effect("w")
  expect panel.bypass(at(2), permit("p", "a", "x", at(2))) fails :bypass_already_over("p")
  expect panel.bypass(at(0), permit("p", "a", "x", at(9))) fails :out_of_order(_)
  expect panel.now() == at(1) and panel.in_force() == ["x"] and panel.bypasses() == []
}

test "ending a bypass late is refused as late, even if it has since run out" {
  var panel = panel_of([cell("a", "x", :latched)])
  panel.bypass(at(0), permit("p", "a", "x", at(10)))
  panel.advance(at(11))
  expect panel.end_bypass(at(5), "p") fails :out_of_order(reached) and reached == at(11)
}

test "starting a bypass late is refused as late, even if its name has since been taken" {
  var panel = panel_of([cell("a", "x", :latched)])
  panel.bypass(at(11), permit("p", "a", "x", at(20)))
  expect panel.bypass(at(2), permit("p", "a", "x", at(4))) fails :out_of_order(reached)
    and reached == at(11)
}
