import interlock { Bypass, Panel }
import ./helpers { at, cell, panel_of, permit }

// The cause a latches y after 5 seconds.
fn delayed_latch() -> Panel { panel_of([cell("a", "y", :latched_after(5s))]) }

// The same by way of x, as matrices were written before there was a mark for it.
fn with_helper_effect() -> Panel {
  panel_of([cell("a", "x", :delayed(5s)), cell("x", "y", :latched), cell("a", "y", :blocks_reset)])
}

test "a delayed latch can't be reset while its cause is back on" {
  var panel = each(delayed_latch(), with_helper_effect())
  panel.set(at(0), "a", true)
  panel.set(at(10), "a", false)
  panel.set(at(11), "a", true)
  expect panel.reset(at(12), "y") is :blocked(hold) and hold.inputs_to_clear == ["a"]
}

test "a delayed latch trips at its own time, and a plain cause doesn't latch it sooner" {
  var panel = panel_of([cell("a", "y", :latched_after(5s)), cell("b", "y", :immediate)])
  for input in ["a", "b"] { panel.set(at(0), input, true) }
  expect panel.reset(at(5) - 1us, "y") == :not_latched and panel.next_deadline() == at(5)
  for input in ["a", "b"] { panel.set(at(5), input, false) }
  expect panel.in_force() == ["y"] and panel.reset(at(6), "y") == :released
}

test "a latch that's delayed by zero catches a pulse" {
  var panel = panel_of([cell("a", "y", :latched_after(0s))])
  for is_on in [true, false] { panel.set(at(1), "a", is_on) }
  expect panel.in_force() == ["y"]
}

test "a bypass lets a delayed latch be reset, and it latches again when the bypass ends" {
  var panel = delayed_latch()
  panel.set(at(0), "a", true)
  panel.bypass(at(10), permit("p", "a", "y", at(20)))
  expect panel.reset(at(11), "y") == :released
  panel.set(at(21), "a", false)
  expect panel.is_in_force("y") and panel.latest_episode("y")?.started == at(20)
}

test "with a helper effect, a bypass has to name both of the cause's intersections" {
  var panel = with_helper_effect()
  panel.set(at(0), "a", true)
  intersections: List<(Text, Text)> = [("a", "x"), ("a", "y")]
  count = each(1, 2)
  panel.bypass(at(10), Bypass { name: "p", intersections: intersections[..count], until: at(20) })
  expect (panel.reset(at(11), "y") is :released) == (count == 2)
}

type Step = turn_on | clear | reset
type Pause = Int where 1 <= it <= 7

test "a delayed latch trips after its delay, and resets just when its cause is clear" (
  steps: List<(Pause, Step)>,
) {
  var panel = each(delayed_latch(), with_helper_effect())
  var now = 0, on_since: Int? = none, is_tripped = false
  for (pause, step) in steps {
    now += pause
    if on_since is some(since) and now - since >= 5 { is_tripped = true }
    if step is :reset {
      is_due = is_tripped and on_since is none
      expect (panel.reset(at(now), "y") is :released) == is_due
      if is_due { is_tripped = false }
    } else {
      panel.set(at(now), "a", step is :turn_on)
      on_since = if step is :turn_on { on_since else now } else { none }
    }

    expect panel.is_in_force("y") == is_tripped
  }
}
