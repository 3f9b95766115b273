// Lemmas about waiting.

part of timeline

// One stop of the clock, with nothing due before it, is a wait.
pub proof fn one_step_waits(start: Circuit, end: Circuit) {
  require start.is_settled() and end.is_settled() and end.follows(start, released: none)
  require start.now < end.now
  require end.bypasses.grants == start.bypasses.grants.filter(grant => end.now < grant.until)
  require every input in 0..start.matrix.input_count { end.signals[input] == start.signals[input] }
  require every time: Moment {
    if start.now <= time < end.now {
      every target in start.matrix.input_count..start.signals.size { start.is_right(target, time) }
    }
  }

  claim is_one_step(start, end)

  more_causes_more_effects(start, end, start.signals.size)
  prove every target in start.matrix.input_count..start.signals.size {
    has_kept_watch(start, end, target)
  } by {
    prove every link in start.matrix.columns[target] {
      called_for(start, end, target, link, end.now) == end.calls_for(target, link, end.now)
    }

    prove every time: Moment {
      if start.now <= time < end.now {
        was_driven(start, end, target, time) == start.is_driven(target, time)
      }
    } by {
      driven_as_in(start, end, start, target, time, time)
    }
  }
}

// If one circuit has all the inputs and latches that another has, and no more cover, it has all
// its effects and votes too.
pub proof fn more_causes_more_effects(less: Circuit, more: Circuit, count: Size) {
  require less.is_settled() and more.is_settled() and identical(less.matrix, more.matrix)
  require less.now <= more.now and count <= less.signals.size
  require every cell: Cell {
    if more.bypasses.covers(cell) { less.bypasses.covers(cell) }
  }

  require less.latched_with_cause(more.signals)
  require every number, signal in less.signals {
    if signal.is_on and more.signals[number].is_on {
      signal.on_since == more.signals[number].on_since
    }
  }

  require every input in 0..less.matrix.input_count {
    if less.signals[input].is_on { more.signals[input].is_on }
  }

  claim every number in 0..count {
    (if less.signals[number].is_on { more.signals[number].is_on })
      and if less.signals[number].is_latched { more.signals[number].is_latched }
  }

  if count > 0 {
    target = count - 1
    more_causes_more_effects(less, more, target)
    prove every link in less.matrix.columns[target] {
      if less.calls_for(target, link, less.now) { more.calls_for(target, link, more.now) }
    }
  }
}

// Two waits, one after the other, are one wait.
pub proof fn waits_join(start: Circuit, middle: Circuit, end: Circuit) {
  require has_waited(start, middle) and has_waited(middle, end)
  claim has_waited(start, end)

  expiring_twice(start.bypasses.grants, middle.now, end.now)
  prove every target in start.matrix.input_count..start.signals.size {
    has_kept_watch(start, end, target)
  } by {
    same_calls(start, middle, end, target)
    prove has_kept_watch(start, middle, target) and has_kept_watch(middle, end, target)
    prove every link in start.matrix.columns[target] {
      every time: Moment {
        if middle.now <= time and called_for(start, middle, target, link, middle.now) {
          called_for(start, end, target, link, time)
        }
      }
    }
  }
}

// What called for a target at some time doesn't depend on which wait is asked.
pub proof fn same_calls(start: Circuit, middle: Circuit, end: Circuit, target: Size) {
  require has_waited(start, middle) and has_waited(middle, end) and target < start.signals.size
  claim every link in start.matrix.columns[target] {
    every time: Moment {
      if time <= middle.now {
        called_for(start, end, target, link, time) == called_for(start, middle, target, link, time)
      }
    }
  }

  claim every link in start.matrix.columns[target] {
    every time: Moment {
      if time >= middle.now {
        called_for(start, end, target, link, time) == called_for(middle, end, target, link, time)
      }
    }
  }
}

pub proof fn expiring_twice(grants: [Grant], earlier: Moment, later: Moment) {
  require earlier <= later
  claim grants.filter(grant => earlier < grant.until).filter(grant => later < grant.until)
    == grants.filter(grant => later < grant.until)
}

// A wait can only end in one way.
pub proof fn waits_agree(start: Circuit, one: Circuit, other: Circuit, count: Size) {
  require has_waited(start, one) and has_waited(start, other) and one.now == other.now
  require count <= start.signals.size
  claim every number in 0..count { one.signals[number] == other.signals[number] }

  if count > 0 { waits_agree(start, one, other, count - 1) }
  if count > start.matrix.input_count {
    target = count - 1
    prove every time: Moment {
      if start.now <= time <= one.now { was_on(one, target, time) == was_on(other, target, time) }
    }
  }
}

// A wait that reaches no deadline changes no signal.
pub proof fn quiet_before_deadline(start: Circuit, end: Circuit, count: Size) {
  require start.is_settled() and has_waited(start, end) and count <= start.signals.size
  require every time: Moment {
    if start.is_deadline(time) { end.now < time }
  }

  claim every number in 0..count { end.signals[number] == start.signals[number] }

  if count > 0 { quiet_before_deadline(start, end, count - 1) }
  if count > start.matrix.input_count {
    target = count - 1
    prove every grant in start.bypasses.grants { start.is_deadline(grant.until) }
    prove every link in start.matrix.columns[target] {
      called_for(start, end, target, link, end.now) == start.calls_for(target, link, start.now)
    } by {
      if link.mark is :delayed(delay) | :latched_after(delay) and start.signals[link.cause].is_on {
        due = start.signals[link.cause].on_since.micros() + delay.micros()
        if start.now.micros() < due <= end.now.micros() {
          prove Moment.checked_from_micros(due) is some(time) and start.is_deadline(time)
        }
      }
    }
  }
}

// The same calls drive a signal alike, in a wait and in a circuit.
pub proof fn driven_as_in(
  start: Circuit,
  end: Circuit,
  circuit: Circuit,
  target: Size,
  time: Moment,
  at: Moment,
) {
  require identical(circuit.matrix, start.matrix) and target < start.signals.size
  require every link in start.matrix.columns[target] {
    called_for(start, end, target, link, time) == circuit.calls_for(target, link, at)
  }

  claim was_driven(start, end, target, time) == circuit.is_driven(target, at)
}
