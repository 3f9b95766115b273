// The rules about a series of calls that README.md relies on: three on what must clear, three on
// amendments and two on time. Each function here is one rule. It makes the real calls, and its
// claim is proved for every panel. Nothing runs them, and their helpers are in rule_helpers.stet.

part of interlock

// What I may do to turn a vote's members off.
type Clearing = clear(Text) | reset(Text)

// If I clear all that a held effect lists, every reset on the way succeeds and the effect goes off.
// I may make up each vote's number with any of its listed members, by any steps. If those take in a
// listed reset, I needn't make it again.
fn doing_all_releases(take panel: Panel, effect: Str, steps: [Clearing]) -> Bool {
  proved require panel.is_effect_on(effect)
  claim succeeds and result

  spec start = panel.circuit
  spec goal = start.matrix.number_of(effect)
  prove start.matrix.find_effect(effect) == goal
  hold = panel.hold(effect) else return false
  held = copy panel
  for step in steps {
    invariant holding.has_eased(start, panel.circuit)

    take_step(edit panel, step) catch _ {}
  }

  for listed in hold.votes_to_clear {
    if panel.count_off(listed.members) < listed.must_go_off { return true }
  }

  prove every listed in hold.votes_to_clear {
    not panel.circuit.signals[start.matrix.number_of(listed.vote)].is_on
  } by {
    enough_off_clears(held, panel, listed, start.matrix.number_of(listed.vote))
  }

  is_latched = panel.is_latched(effect)
  if not clear_listed(edit panel, held, hold) { return false }

  proof holding.nothing_left_behind(start, panel.circuit, goal)
  if is_latched and not release(edit panel, effect) { return false }
  not panel.is_in_force(effect)
}

// Anything that I could do, short of starting or amending a bypass.
type Attempt = wait_until(Moment) | set(Text, Bool) | reset(Text) | end_bypass(Text)

// Nothing on the list is needless. If I leave any one thing alone, the effect stays on, whatever
// else I try.
fn sparing_one_holds(take panel: Panel, effect: Str, spared: Str, attempts: [Attempt]) -> Bool {
  proved require panel.is_effect_on(effect)
  claim succeeds and result

  spec matrix = panel.circuit.matrix
  spec goal = matrix.number_of(effect)
  spec source = matrix.number_of(spared)
  prove matrix.find_effect(effect) == goal
  hold = panel.hold(effect) else return false
  if not hold.inputs_to_clear.has(spared) and not hold.resets_first.has(spared) { return true }

  for attempt in attempts {
    // The chain from what's spared to the effect is never broken.
    invariant holding.is_behind(panel.circuit, source, goal)
    invariant source < matrix.input_count or panel.circuit.signals[source].is_latched

    spec before = panel.circuit
    make_attempt(edit panel, attempt, spared) catch _ {}
    proof holding.stays_behind(before, panel.circuit, source, goal)
  }

  panel.is_in_force(effect)
}

// Nor is a listed vote, or any part of its number. While fewer of its listed members are off than
// must be, the effect stays on, whatever else I try.
fn too_few_off_holds(take panel: Panel, effect: Str, index: Size, attempts: [Attempt]) -> Bool {
  proved require panel.is_effect_on(effect)
  claim succeeds and result

  spec held = panel
  spec matrix = panel.circuit.matrix
  spec goal = matrix.number_of(effect)
  hold = panel.hold(effect) else return false
  listed = hold.votes_to_clear.get(index) else return true
  spec vote = matrix.number_of(listed.vote)

  for attempt in attempts {
    // The chain from the vote to the effect is never broken.
    invariant holding.is_behind(panel.circuit, vote, goal)
    invariant panel.circuit.bypasses.grants.all(grant => held.circuit.bypasses.grants.has(grant))

    spec before = panel.circuit
    make_attempt(edit panel, attempt, spared: listed.vote) catch _ {}
    if panel.count_off(listed.members) >= listed.must_go_off { return true }
    proof members_left(held, panel, listed, vote)
    proof holding.those_left_count(held.circuit, panel.circuit, vote)
    proof circuit.tally(panel.circuit, vote)
    proof holding.stays_behind(before, panel.circuit, vote, goal)
  }

  panel.is_in_force(effect)
}

// Once amended, a bypass is listed just as I gave it until its new end, and from then on is gone.
fn amendment_lasts_to_its_end(take panel: Panel, at: Moment, bypass: Bypass, time: Moment) -> Bool {
  proved require time >= at
  claim succeeds and result

  panel.amend_bypass(at, bypass) catch _ { return true }
  panel.advance(time)
  listed = panel.bypasses()
  listed.has(bypass) == (time < bypass.until)
    and listed.all(other => other.name != bypass.name or other == bypass)
}

// Nothing on the new list gets through, from the amendment until its new end. Whatever latches
// meanwhile has a cause that the list doesn't name.
fn amended_cover_holds(edit panel: Panel, at: Moment, bypass: Bypass, time: Moment) {
  spec before = (old panel).advanced(at).circuit

  proved require panel.now() <= at <= time < bypass.until
  claim if succeeds {
    every target, column in before.matrix.columns {
      every link in column {
        if panel.is_listed(Cell { cause: link.cause, target }, bypass) {
          not panel.circuit.is_unbypassed(target, link, time)
        }
      }
    }
  }

  claim if succeeds {
    every effect, signal in panel.circuit.signals {
      if signal.is_latched and not before.signals[effect].is_latched {
        any link in before.matrix.columns[effect] {
          link.mark is :latched | :latched_after(_)
            and panel.circuit.calls_for(effect, link, time)
            and not panel.is_listed(Cell { cause: link.cause, target: effect }, bypass)
        }
      }
    }
  }

  panel.amend_bypass(at, bypass)
  proof amended_list_is_covered(panel, (old panel).grants_at(at), bypass)
  spec amended = panel.circuit
  panel.advance(time)
  prove amended.latched_with_cause(before.signals)
  prove every effect, signal in panel.circuit.signals {
    if signal.is_latched and not before.signals[effect].is_latched {
      any link in before.matrix.columns[effect] {
        link.mark is :latched | :latched_after(_) and panel.circuit.calls_for(effect, link, time)
      }
    }
  } by {
    prove every link in before.matrix.columns[effect] {
      if amended.calls_for(effect, link, at)
          or timeline.called_for(amended, panel.circuit, effect, link, time) {
        panel.circuit.calls_for(effect, link, time)
      }
    }
  }
}

// An amendment that drops nothing, such as a plain extension, turns on no effect and no vote, and
// sets no latch.
fn dropping_nothing_trips_nothing(edit panel: Panel, bypass: Bypass) {
  proved require every grant in panel.circuit.bypasses.grants {
    if grant.name == bypass.name {
      every cell in grant.cells { panel.is_listed(cell, bypass) }
    }
  }

  claim every number, before in old panel.circuit.signals {
    (if panel.circuit.signals[number].is_on { before.is_on })
      and if panel.circuit.signals[number].is_latched { before.is_latched }
  }

  panel.amend_bypass(panel.now(), bypass)
  proof timeline.more_causes_more_effects(
    panel.circuit,
    old panel.circuit,
    panel.circuit.signals.size,
  )
}

// How often I call makes no difference.
fn polling_changes_nothing(take panel: Panel, polls: [Moment], end: Moment) -> Bool {
  proved require end >= panel.now()
  claim succeeds and result

  var polled = copy panel
  for time in polls {
    invariant polled.has_waited(panel) and polled.now() <= end

    spec before = polled
    if polled.now() <= time <= end {
      polled.advance(time)
      proof waits_join(panel, before, polled)
    }
  }

  spec start = panel
  spec last = polled
  polled.advance(end)
  panel.advance(end)
  proof waits_join(start, last, polled)
  proof timeline.waits_agree(
    start.circuit, polled.circuit, panel.circuit, start.circuit.signals.size,
  )
  prove polled.circuit.signals == panel.circuit.signals
  prove polled.circuit.bypasses == panel.circuit.bypasses
  proof journal.waits_agree(
    start.journal, polled.journal, panel.journal, start.circuit, polled.circuit, panel.circuit,
  )
  polled == panel
}

// No answer changes before the next deadline.
fn nothing_changes_early(take panel: Panel, time: Moment) -> Bool {
  proved require time >= panel.now()
  claim succeeds and result

  if panel.next_deadline() is some(due) and due <= time { return true }
  before = copy panel
  panel.advance(time)
  proof timeline.quiet_before_deadline(before.circuit, panel.circuit, before.circuit.signals.size)
  panel.circuit.signals == before.circuit.signals
    and panel.circuit.bypasses.grants == before.circuit.bypasses.grants
    and panel.journal == before.journal
}
