// The steps that the rules in rules.stet take, and the lemmas that only they need. Nothing runs
// them.

part of interlock

fn take_step(edit panel: Panel, step: Clearing) {
  claim holding.has_eased(old panel.circuit, panel.circuit)

  match step {
    :clear(input) => {
      panel.set(panel.now(), input, false)
      proof holding.clearing_eases(old panel.circuit, panel.circuit, none)
    }
    :reset(effect) => _ = panel.reset(panel.now(), effect)
  }
}

fn Panel.is_latched(self, name: Str) -> Bool {
  claim result == (@circuit.signals.get(@circuit.matrix.number_of(name))?.is_latched == true)

  @circuit.matrix.find(name) is some(number) and @circuit.signals[number].is_latched
}

fn Panel.count_off(self, names: [Text]) -> Int {
  claim result == names.count(name => @is_off(name))

  names.count(
    name => @circuit.matrix.find(name) is some(number) and not @circuit.signals[number].is_on
  )
}

spec fn Panel.is_off(self, name: Str) -> Bool {
  @circuit.signals.get(@circuit.matrix.number_of(name)) is some(signal) and not signal.is_on
}

// Clears the inputs and makes the resets that were listed when the panel was `held`.
fn clear_listed(edit panel: Panel, held: Panel, hold: Hold) -> Bool {
  spec start = held.circuit
  spec matrix = start.matrix
  spec goal = matrix.number_of(hold.effect)
  spec entry = old panel.circuit

  proved require held.explains(hold, held.circuit.matrix.number_of(hold.effect))
  proved require holding.has_eased(held.circuit, panel.circuit)
  proved require every vote, signal in panel.circuit.signals {
    if held.circuit.matrix.needed_by(vote) is not none
        and holding.is_behind(held.circuit, vote, held.circuit.matrix.number_of(hold.effect)) {
      not signal.is_on
    }
  }

  claim succeeds and result and holding.has_eased(start, panel.circuit)
  claim every number, signal in panel.circuit.signals {
    if holding.is_behind(start, number, goal) {
      not signal.is_latched and if not matrix.is_effect(number) { not signal.is_on }
    } else {
      signal.is_latched == entry.signals[number].is_latched
    }
  }

  is_still_latched = hold.resets_first.map(latch => panel.is_latched(latch))
  for done, input in hold.inputs_to_clear {
    invariant holding.has_eased(entry, panel.circuit)

    invariant every name in hold.inputs_to_clear[..done] {
      not panel.circuit.signals[matrix.number_of(name)].is_on
    }

    spec before = panel.circuit
    panel.set(panel.now(), input, false)
    proof holding.clearing_eases(before, panel.circuit, none)
  }

  prove every number, signal in start.signals {
    hold.resets_first.has(matrix.names[number])
      == (signal.is_latched and holding.is_behind(start, number, goal))
  }

  for done, latch in hold.resets_first {
    // Nothing has come on, so what held an effect at the start is all that can hold it now.
    invariant holding.has_eased(start, panel.circuit)
    invariant every number, signal in panel.circuit.signals {
      if holding.is_behind(start, number, goal) and not matrix.is_effect(number) {
        not signal.is_on
      }
    }

    invariant every number, signal in entry.signals {
      panel.circuit.signals[number].is_latched
        == (signal.is_latched and not hold.resets_first[..done].has(matrix.names[number]))
    }

    // Any latch that's behind this one is earlier in the list, so it has been released.
    spec number = matrix.number_of(latch)
    prove hold.resets_first.has(latch)
    prove every other, signal in panel.circuit.signals {
      if holding.is_behind(start, other, number) {
        holding.is_behind(start, other, goal) and not signal.is_latched
      }
    } by {
      holding.chains_join(start, other, number, goal)
    }

    proof holding.nothing_left_behind(start, panel.circuit, number)
    if is_still_latched[done] and not release(edit panel, latch) { return false }
  }

  true
}

fn release(edit panel: Panel, effect: Str) -> Bool {
  spec goal = (old panel.circuit.matrix).number_of(effect)

  proved require panel.circuit.signals.get(panel.circuit.matrix.number_of(effect))?.is_latched
    == true
  proved require panel.circuit.is_clear(panel.circuit.matrix.number_of(effect))
  claim succeeds and result and not panel.circuit.signals[goal].is_on
  claim holding.has_eased(old panel.circuit, panel.circuit)
  claim every number, signal in old panel.circuit.signals {
    panel.circuit.signals[number].is_latched == (signal.is_latched and number != goal)
  }

  answer = panel.reset(panel.now(), effect)
  proof holding.clearing_eases(old panel.circuit, panel.circuit, goal)
  answer is :released
}

fn make_attempt(edit panel: Panel, attempt: Attempt, spared: Str) {
  claim holding.loses_nothing_held(old panel.circuit, panel.circuit)
  claim every number, before in old panel.circuit.signals {
    if panel.circuit.matrix.names[number] == spared {
      (if before.is_latched { panel.circuit.signals[number].is_latched })
        and if number < panel.circuit.matrix.input_count {
          panel.circuit.signals[number].is_on == before.is_on
        }
    }
  }

  match attempt {
    :wait_until(time) => panel.advance(time)
    :set(input, is_on) => if input != spared { panel.set(panel.now(), input, is_on) }
    :reset(effect) => if effect != spared { _ = panel.reset(panel.now(), effect) }
    :end_bypass(name) => panel.end_bypass(panel.now(), name)
  }
}

spec fn Panel.is_listed(self, cell: Cell, bypass: Bypass) -> Bool {
  any pair in bypass.intersections { @has_names(cell, pair) }
}

// The listed members that are still on are those that counted then and are on now.
proof fn members_left(held: Panel, later: Panel, listed: VoteToClear, vote: Size) {
  require held.explains_vote(listed, vote) and identical(later.circuit.matrix, held.circuit.matrix)
  claim listed.members.size - listed.members.count(name => later.is_off(name))
    == holding.still_counting(held.circuit, later.circuit, vote)
}

proof fn enough_off_clears(held: Panel, later: Panel, listed: VoteToClear, vote: Size) {
  require held.explains_vote(listed, vote) and holding.has_eased(held.circuit, later.circuit)
  require listed.members.count(name => later.is_off(name)) >= listed.must_go_off
  claim not later.circuit.signals[vote].is_on

  members_left(held, later, listed, vote)
  holding.no_others_count(held.circuit, later.circuit, vote)
  circuit.tally(later.circuit, vote)
}

proof fn amended_list_is_covered(panel: Panel, before: [Grant], bypass: Bypass) {
  require panel.has_amended(before, bypass) and before.any(grant => grant.name == bypass.name)
  claim any grant in panel.circuit.bypasses.grants {
    grant.until == bypass.until and every cell: Cell {
      if panel.is_listed(cell, bypass) { grant.cells.has(cell) }
    }
  }
}
