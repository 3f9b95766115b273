// Tries README.md's way to latch after a delay.

import interlock { Panel }
import ./helpers { at, cell, panel_of }

// The cause a latches y after 5 seconds, by way of x.
fn delayed_latch() -> Panel {
  panel_of([cell("a", "x", :delayed(5s)), cell("x", "y", :latched)])
}

test "a delayed latch can't be reset while its cause is back on" {
  var panel = delayed_latch()
  panel.set(at(0), "a", true)
  panel.set(at(10), "a", false)
  panel.set(at(11), "a", true)
  expect panel.reset(at(12), "y") is :blocked(hold) and hold.inputs_to_clear == ["a"]
}
