// A mark that blocks a reset needs a latch on its own effect.

import interlock { Hold, Intersection, Mark, Panel }
import ./helpers { at, cell }

// Heat latches trip, trip has the given mark against stop, and door blocks a reset of stop.
fn machine(trip_mark: Mark, others: [Intersection] = []) -> Panel {
  cells = [
    cell("heat", "trip", :latched),
    cell("trip", "stop", trip_mark),
    cell("door", "stop", :blocks_reset),
  ]

  Panel.new(["heat", "door"], ["trip", "stop"], cells + others, at(0))
}

test "a mark that blocks the reset of an effect that can't latch is refused" {
  expect machine(each(Mark.immediate, :delayed(5s))) fails :nothing_to_reset(named)
    and named == cell("door", "stop", :blocks_reset)
}

test "any other fault in such a matrix is the one that's named" {
  expect machine(:immediate, [cell("smoke", "trip", :immediate)]) fails :unknown_cause("smoke")
  expect machine(:immediate, [cell("stop", "trip", :immediate)]) fails :feedback(_)
}

test "a delayed latch is enough for the mark, which then blocks the reset" {
  var panel = machine(:latched_after(1s))
  panel.set(at(1), "heat", true)
  panel.set(at(3), "heat", false)
  panel.set(at(3), "door", true)
  expect panel.reset(at(4), "trip") == :released
  expect panel.reset(at(4), "stop") is :blocked(Hold { blockers: ["door"], .. })
}
