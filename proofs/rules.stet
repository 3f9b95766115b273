// Rules about a series of calls. Each function makes the real calls, and its claim is proved for
// every panel. Nothing runs them.

part of interlock

// If I clear all that a held effect lists, every reset on the way succeeds and the effect goes off.
fn doing_all_releases(take panel: Panel, effect: Str) -> Bool {
  proved require panel.is_effect_on(effect)
  claim succeeds and result

  spec start = panel.circuit
  spec target = start.matrix.number_of(effect)
  prove start.matrix.find_effect(effect) == target
  hold = panel.hold(effect) else return false
  if not clear_listed(edit panel, hold) { return false }

  proof holding.nothing_left_behind(start, panel.circuit, target)
  if hold.is_latched and not release(edit panel, effect) { return false }
  not panel.is_in_force(effect)
}

fn clear_listed(edit panel: Panel, hold: Hold) -> Bool {
  spec start = old panel.circuit
  spec matrix = start.matrix
  spec target = matrix.number_of(hold.effect)

  proved require panel.explains(hold, panel.circuit.matrix.number_of(hold.effect))
  claim succeeds and result and holding.has_eased(start, panel.circuit)
  claim every number, signal in panel.circuit.signals {
    if holding.is_behind(start, number, target) {
      not signal.is_latched and if number < matrix.input_count { not signal.is_on }
    } else {
      signal.is_latched == start.signals[number].is_latched
    }
  }

  for done, input in hold.inputs_to_clear {
    invariant every number, signal in start.signals {
      panel.circuit.signals[number].is_latched == signal.is_latched
    }

    invariant every name in hold.inputs_to_clear[..done] {
      not panel.circuit.signals[matrix.number_of(name)].is_on
    }

    spec before = panel.circuit
    panel.set(panel.now(), input, false)
    proof holding.clearing_eases(before, panel.circuit, none)
  }

  prove every number, signal in start.signals {
    hold.resets_first.has(matrix.names[number])
      == (signal.is_latched and holding.is_behind(start, number, target))
  }

  for done, latch in hold.resets_first {
    // Nothing has come on, so what held an effect at the start is all that can hold it now.
    invariant holding.has_eased(start, panel.circuit)
    invariant every number in 0..matrix.input_count {
      if holding.is_behind(start, number, target) { not panel.circuit.signals[number].is_on }
    }

    invariant every number, signal in start.signals {
      panel.circuit.signals[number].is_latched
        == (signal.is_latched and not hold.resets_first[..done].has(matrix.names[number]))
    }

    // Any latch that's behind this one is earlier in the list, so it has been released.
    spec number = matrix.number_of(latch)
    prove hold.resets_first.has(latch)
    prove every other, signal in panel.circuit.signals {
      if holding.is_behind(start, other, number) {
        holding.is_behind(start, other, target) and not signal.is_latched
      }
    } by {
      holding.chains_join(start, other, number, target)
    }

    proof holding.nothing_left_behind(start, panel.circuit, number)
    if not release(edit panel, latch) { return false }
  }

  true
}

fn release(edit panel: Panel, effect: Str) -> Bool {
  spec target = (old panel.circuit.matrix).number_of(effect)

  proved require panel.circuit.signals.get(panel.circuit.matrix.number_of(effect))?.is_latched
    == true
  proved require panel.circuit.is_clear(panel.circuit.matrix.number_of(effect))
  claim succeeds and result and not panel.circuit.signals[target].is_on
  claim holding.has_eased(old panel.circuit, panel.circuit)
  claim every number, signal in old panel.circuit.signals {
    panel.circuit.signals[number].is_latched == (signal.is_latched and number != target)
  }

  answer = panel.reset(panel.now(), effect)
  proof holding.clearing_eases(old panel.circuit, panel.circuit, target)
  answer is :released
}

// Anything that I could do, short of starting a bypass.
type Attempt = wait_until(Moment) | set(Text, Bool) | reset(Text) | end_bypass(Text)

// Nothing on the list is needless. If I leave any one thing alone, the effect stays on, whatever
// else I try.
fn sparing_one_holds(take panel: Panel, effect: Str, spared: Str, attempts: [Attempt]) -> Bool {
  proved require panel.is_effect_on(effect)
  claim succeeds and result

  spec matrix = panel.circuit.matrix
  spec target = matrix.number_of(effect)
  spec source = matrix.number_of(spared)
  prove matrix.find_effect(effect) == target
  hold = panel.hold(effect) else return false
  if not hold.inputs_to_clear.has(spared) and not hold.resets_first.has(spared) { return true }

  for attempt in attempts {
    // The chain from what's spared to the effect is never broken.
    invariant holding.is_behind(panel.circuit, source, target)
    invariant source < matrix.input_count or panel.circuit.signals[source].is_latched

    spec before = panel.circuit
    make_attempt(edit panel, attempt, spared) catch _ {}
    proof holding.stays_behind(before, panel.circuit, source, target)
  }

  panel.is_in_force(effect)
}

fn make_attempt(edit panel: Panel, attempt: Attempt, spared: Str) {
  claim holding.loses_nothing_held(old panel.circuit, panel.circuit)
  claim every number, before in old panel.circuit.signals {
    if panel.circuit.matrix.names[number] == spared {
      (if before.is_latched { panel.circuit.signals[number].is_latched })
        and if number < panel.circuit.matrix.input_count {
          panel.circuit.signals[number].is_on == before.is_on
        }
    }
  }

  match attempt {
    :wait_until(time) => panel.advance(time)
    :set(input, is_on) => if input != spared { panel.set(panel.now(), input, is_on) }
    :reset(effect) => if effect != spared { _ = panel.reset(panel.now(), effect) }
    :end_bypass(name) => panel.end_bypass(panel.now(), name)
  }
}

// How often I call makes no difference.
fn polling_changes_nothing(take panel: Panel, polls: [Moment], end: Moment) -> Bool {
  proved require end >= panel.now()
  claim succeeds and result

  var polled = copy panel
  for time in polls {
    invariant polled.has_waited(panel) and polled.now() <= end

    spec before = polled
    if polled.now() <= time <= end {
      polled.advance(time)
      proof waits_join(panel, before, polled)
    }
  }

  spec start = panel
  spec last = polled
  polled.advance(end)
  panel.advance(end)
  proof waits_join(start, last, polled)
  proof timeline.waits_agree(
    start.circuit, polled.circuit, panel.circuit, start.circuit.signals.size,
  )
  prove polled.circuit.signals == panel.circuit.signals
  prove polled.circuit.bypasses == panel.circuit.bypasses
  prove every effect, entries in polled.journal.entries { entries == panel.journal.entries[effect] }
  polled == panel
}

// No answer changes before the next deadline.
fn nothing_changes_early(take panel: Panel, time: Moment) -> Bool {
  proved require time >= panel.now()
  claim succeeds and result

  if panel.next_deadline() is some(due) and due <= time { return true }
  before = copy panel
  panel.advance(time)
  proof timeline.quiet_before_deadline(before.circuit, panel.circuit, before.circuit.signals.size)
  panel.circuit.signals == before.circuit.signals
    and panel.circuit.bypasses.grants == before.circuit.bypasses.grants
    and panel.journal == before.journal
}

proof fn waits_join(start: Panel, middle: Panel, end: Panel) {
  require middle.has_waited(start) and end.has_waited(middle)
  claim end.has_waited(start)

  journal.waits_join(
    start.journal, middle.journal, end.journal, start.circuit, middle.circuit, end.circuit,
  )
}
