// Rules about a series of calls. Each function makes the real calls, and its claim is proved for
// every panel. Nothing runs them.

part of interlock

// What I may do to turn a vote's members off.
type Clearing = clear(Text) | reset(Text)

// If I clear all that a held effect lists, every reset on the way succeeds and the effect goes off.
// I may make up each vote's number with any of its listed members, by any steps. If those take in a
// listed reset, I needn't make it again.
fn doing_all_releases(take panel: Panel, effect: Str, steps: [Clearing]) -> Bool {
  proved require panel.is_effect_on(effect)
  claim succeeds and result

  spec start = panel.circuit
  spec target = start.matrix.number_of(effect)
  prove start.matrix.find_effect(effect) == target
  hold = panel.hold(effect) else return false
  held = copy panel
  for step in steps {
    invariant holding.has_eased(start, panel.circuit)

    take_step(edit panel, step) catch _ {}
  }

  for listed in hold.votes_to_clear {
    if panel.count_off(listed.members) < listed.must_go_off { return true }
  }

  prove every listed in hold.votes_to_clear {
    not panel.circuit.signals[start.matrix.number_of(listed.vote)].is_on
  } by {
    enough_off_clears(held, panel, listed, start.matrix.number_of(listed.vote))
  }

  is_latched = panel.is_latched(effect)
  if not clear_listed(edit panel, held, hold) { return false }

  proof holding.nothing_left_behind(start, panel.circuit, target)
  if is_latched and not release(edit panel, effect) { return false }
  not panel.is_in_force(effect)
}

fn take_step(edit panel: Panel, step: Clearing) {
  claim holding.has_eased(old panel.circuit, panel.circuit)

  match step {
    :clear(input) => {
      panel.set(panel.now(), input, false)
      proof holding.clearing_eases(old panel.circuit, panel.circuit, none)
    }
    :reset(effect) => _ = panel.reset(panel.now(), effect)
  }
}

fn Panel.is_latched(self, name: Str) -> Bool {
  claim result == (@circuit.signals.get(@circuit.matrix.number_of(name))?.is_latched == true)

  @circuit.matrix.find(name) is some(number) and @circuit.signals[number].is_latched
}

fn Panel.count_off(self, names: [Text]) -> Int {
  claim result == names.count(name => @is_off(name))

  names.count(
    name => @circuit.matrix.find(name) is some(number) and not @circuit.signals[number].is_on
  )
}

spec fn Panel.is_off(self, name: Str) -> Bool {
  @circuit.signals.get(@circuit.matrix.number_of(name)) is some(signal) and not signal.is_on
}

// The listed members that are still on are those that counted then and are on now.
proof fn members_left(held: Panel, later: Panel, listed: VoteToClear, vote: Size) {
  require held.explains_vote(listed, vote) and identical(later.circuit.matrix, held.circuit.matrix)
  claim listed.members.size - listed.members.count(name => later.is_off(name))
    == holding.still_counting(held.circuit, later.circuit, vote)
}

proof fn enough_off_clears(held: Panel, later: Panel, listed: VoteToClear, vote: Size) {
  require held.explains_vote(listed, vote) and holding.has_eased(held.circuit, later.circuit)
  require listed.members.count(name => later.is_off(name)) >= listed.must_go_off
  claim not later.circuit.signals[vote].is_on

  members_left(held, later, listed, vote)
  holding.no_others_count(held.circuit, later.circuit, vote)
  circuit.tally(later.circuit, vote)
}

// Clears the inputs and makes the resets that were listed when the panel was `held`.
fn clear_listed(edit panel: Panel, held: Panel, hold: Hold) -> Bool {
  spec start = held.circuit
  spec matrix = start.matrix
  spec target = matrix.number_of(hold.effect)
  spec entry = old panel.circuit

  proved require held.explains(hold, held.circuit.matrix.number_of(hold.effect))
  proved require holding.has_eased(held.circuit, panel.circuit)
  proved require every vote, signal in panel.circuit.signals {
    if held.circuit.matrix.needed_by(vote) is not none
        and holding.is_behind(held.circuit, vote, held.circuit.matrix.number_of(hold.effect)) {
      not signal.is_on
    }
  }

  claim succeeds and result and holding.has_eased(start, panel.circuit)
  claim every number, signal in panel.circuit.signals {
    if holding.is_behind(start, number, target) {
      not signal.is_latched and if not matrix.is_effect(number) { not signal.is_on }
    } else {
      signal.is_latched == entry.signals[number].is_latched
    }
  }

  is_still_latched = hold.resets_first.map(latch => panel.is_latched(latch))
  for done, input in hold.inputs_to_clear {
    invariant holding.has_eased(entry, panel.circuit)

    invariant every name in hold.inputs_to_clear[..done] {
      not panel.circuit.signals[matrix.number_of(name)].is_on
    }

    spec before = panel.circuit
    panel.set(panel.now(), input, false)
    proof holding.clearing_eases(before, panel.circuit, none)
  }

  prove every number, signal in start.signals {
    hold.resets_first.has(matrix.names[number])
      == (signal.is_latched and holding.is_behind(start, number, target))
  }

  for done, latch in hold.resets_first {
    // Nothing has come on, so what held an effect at the start is all that can hold it now.
    invariant holding.has_eased(start, panel.circuit)
    invariant every number, signal in panel.circuit.signals {
      if holding.is_behind(start, number, target) and not matrix.is_effect(number) {
        not signal.is_on
      }
    }

    invariant every number, signal in entry.signals {
      panel.circuit.signals[number].is_latched
        == (signal.is_latched and not hold.resets_first[..done].has(matrix.names[number]))
    }

    // Any latch that's behind this one is earlier in the list, so it has been released.
    spec number = matrix.number_of(latch)
    prove hold.resets_first.has(latch)
    prove every other, signal in panel.circuit.signals {
      if holding.is_behind(start, other, number) {
        holding.is_behind(start, other, target) and not signal.is_latched
      }
    } by {
      holding.chains_join(start, other, number, target)
    }

    proof holding.nothing_left_behind(start, panel.circuit, number)
    if is_still_latched[done] and not release(edit panel, latch) { return false }
  }

  true
}

fn release(edit panel: Panel, effect: Str) -> Bool {
  spec target = (old panel.circuit.matrix).number_of(effect)

  proved require panel.circuit.signals.get(panel.circuit.matrix.number_of(effect))?.is_latched
    == true
  proved require panel.circuit.is_clear(panel.circuit.matrix.number_of(effect))
  claim succeeds and result and not panel.circuit.signals[target].is_on
  claim holding.has_eased(old panel.circuit, panel.circuit)
  claim every number, signal in old panel.circuit.signals {
    panel.circuit.signals[number].is_latched == (signal.is_latched and number != target)
  }

  answer = panel.reset(panel.now(), effect)
  proof holding.clearing_eases(old panel.circuit, panel.circuit, target)
  answer is :released
}

// Anything that I could do, short of starting or amending a bypass.
type Attempt = wait_until(Moment) | set(Text, Bool) | reset(Text) | end_bypass(Text)

// Nothing on the list is needless. If I leave any one thing alone, the effect stays on, whatever
// else I try.
fn sparing_one_holds(take panel: Panel, effect: Str, spared: Str, attempts: [Attempt]) -> Bool {
  proved require panel.is_effect_on(effect)
  claim succeeds and result

  spec matrix = panel.circuit.matrix
  spec target = matrix.number_of(effect)
  spec source = matrix.number_of(spared)
  prove matrix.find_effect(effect) == target
  hold = panel.hold(effect) else return false
  if not hold.inputs_to_clear.has(spared) and not hold.resets_first.has(spared) { return true }

  for attempt in attempts {
    // The chain from what's spared to the effect is never broken.
    invariant holding.is_behind(panel.circuit, source, target)
    invariant source < matrix.input_count or panel.circuit.signals[source].is_latched

    spec before = panel.circuit
    make_attempt(edit panel, attempt, spared) catch _ {}
    proof holding.stays_behind(before, panel.circuit, source, target)
  }

  panel.is_in_force(effect)
}

// Nor is a listed vote, or any part of its number. While fewer of its listed members are off than
// must be, the effect stays on, whatever else I try.
fn too_few_off_holds(take panel: Panel, effect: Str, index: Size, attempts: [Attempt]) -> Bool {
  proved require panel.is_effect_on(effect)
  claim succeeds and result

  spec held = panel
  spec matrix = panel.circuit.matrix
  spec target = matrix.number_of(effect)
  hold = panel.hold(effect) else return false
  listed = hold.votes_to_clear.get(index) else return true
  spec vote = matrix.number_of(listed.vote)

  for attempt in attempts {
    // The chain from the vote to the effect is never broken.
    invariant holding.is_behind(panel.circuit, vote, target)
    invariant panel.circuit.bypasses.grants.all(grant => held.circuit.bypasses.grants.has(grant))

    spec before = panel.circuit
    make_attempt(edit panel, attempt, spared: listed.vote) catch _ {}
    if panel.count_off(listed.members) >= listed.must_go_off { return true }
    proof members_left(held, panel, listed, vote)
    proof holding.those_left_count(held.circuit, panel.circuit, vote)
    proof circuit.tally(panel.circuit, vote)
    proof holding.stays_behind(before, panel.circuit, vote, target)
  }

  panel.is_in_force(effect)
}

fn make_attempt(edit panel: Panel, attempt: Attempt, spared: Str) {
  claim holding.loses_nothing_held(old panel.circuit, panel.circuit)
  claim every number, before in old panel.circuit.signals {
    if panel.circuit.matrix.names[number] == spared {
      (if before.is_latched { panel.circuit.signals[number].is_latched })
        and if number < panel.circuit.matrix.input_count {
          panel.circuit.signals[number].is_on == before.is_on
        }
    }
  }

  match attempt {
    :wait_until(time) => panel.advance(time)
    :set(input, is_on) => if input != spared { panel.set(panel.now(), input, is_on) }
    :reset(effect) => if effect != spared { _ = panel.reset(panel.now(), effect) }
    :end_bypass(name) => panel.end_bypass(panel.now(), name)
  }
}

// Once amended, a bypass is listed just as I gave it until its new end, and from then on is gone.
fn amendment_lasts_to_its_end(take panel: Panel, at: Moment, bypass: Bypass, time: Moment) -> Bool {
  proved require time >= at
  claim succeeds and result

  panel.amend_bypass(at, bypass) catch _ { return true }
  panel.advance(time)
  listed = panel.bypasses()
  listed.has(bypass) == (time < bypass.until)
    and listed.all(other => other.name != bypass.name or other == bypass)
}

// Nothing on the new list gets through, from the amendment until its new end. Whatever latches
// meanwhile has a cause that the list doesn't name.
fn amended_cover_holds(edit panel: Panel, at: Moment, bypass: Bypass, time: Moment) {
  spec before = (old panel).advanced(at).circuit

  proved require panel.now() <= at <= time < bypass.until
  claim if succeeds {
    every effect, column in before.matrix.columns {
      every link in column {
        if panel.is_listed(Cell { cause: link.cause, effect }, bypass) {
          not panel.circuit.is_unbypassed(effect, link, time)
        }
      }
    }
  }

  claim if succeeds {
    every effect, signal in panel.circuit.signals {
      if signal.is_latched and not before.signals[effect].is_latched {
        any link in before.matrix.columns[effect] {
          link.mark is :latched | :latched_after(_)
            and panel.circuit.calls_for(effect, link, time)
            and not panel.is_listed(Cell { cause: link.cause, effect }, bypass)
        }
      }
    }
  }

  panel.amend_bypass(at, bypass)
  proof amended_list_is_covered(panel, (old panel).grants_at(at), bypass)
  spec amended = panel.circuit
  panel.advance(time)
  prove amended.latched_with_cause(before.signals)
  prove every effect, signal in panel.circuit.signals {
    if signal.is_latched and not before.signals[effect].is_latched {
      any link in before.matrix.columns[effect] {
        link.mark is :latched | :latched_after(_) and panel.circuit.calls_for(effect, link, time)
      }
    }
  } by {
    prove every link in before.matrix.columns[effect] {
      if amended.calls_for(effect, link, at)
          or timeline.called_for(amended, panel.circuit, effect, link, time) {
        panel.circuit.calls_for(effect, link, time)
      }
    }
  }
}

proof fn amended_list_is_covered(panel: Panel, before: [Grant], bypass: Bypass) {
  require panel.has_amended(before, bypass) and before.any(grant => grant.name == bypass.name)
  claim any grant in panel.circuit.bypasses.grants {
    grant.until == bypass.until and every cell: Cell {
      if panel.is_listed(cell, bypass) { grant.cells.has(cell) }
    }
  }
}

// An amendment that drops nothing, such as a plain extension, turns on no effect and no vote, and
// sets no latch.
fn dropping_nothing_trips_nothing(edit panel: Panel, bypass: Bypass) {
  proved require every grant in panel.circuit.bypasses.grants {
    if grant.name == bypass.name {
      every cell in grant.cells { panel.is_listed(cell, bypass) }
    }
  }

  claim every number, before in old panel.circuit.signals {
    (if panel.circuit.signals[number].is_on { before.is_on })
      and if panel.circuit.signals[number].is_latched { before.is_latched }
  }

  panel.amend_bypass(panel.now(), bypass)
  proof timeline.more_causes_more_effects(
    panel.circuit,
    old panel.circuit,
    panel.circuit.signals.size,
  )
}

spec fn Panel.is_listed(self, cell: Cell, bypass: Bypass) -> Bool {
  any pair in bypass.intersections { @is_called(cell, pair) }
}

// How often I call makes no difference.
fn polling_changes_nothing(take panel: Panel, polls: [Moment], end: Moment) -> Bool {
  proved require end >= panel.now()
  claim succeeds and result

  var polled = copy panel
  for time in polls {
    invariant polled.has_waited(panel) and polled.now() <= end

    spec before = polled
    if polled.now() <= time <= end {
      polled.advance(time)
      proof waits_join(panel, before, polled)
    }
  }

  spec start = panel
  spec last = polled
  polled.advance(end)
  panel.advance(end)
  proof waits_join(start, last, polled)
  proof timeline.waits_agree(
    start.circuit, polled.circuit, panel.circuit, start.circuit.signals.size,
  )
  prove polled.circuit.signals == panel.circuit.signals
  prove polled.circuit.bypasses == panel.circuit.bypasses
  proof journal.waits_agree(
    start.journal, polled.journal, panel.journal, start.circuit, polled.circuit, panel.circuit,
  )
  polled == panel
}

// No answer changes before the next deadline.
fn nothing_changes_early(take panel: Panel, time: Moment) -> Bool {
  proved require time >= panel.now()
  claim succeeds and result

  if panel.next_deadline() is some(due) and due <= time { return true }
  before = copy panel
  panel.advance(time)
  proof timeline.quiet_before_deadline(before.circuit, panel.circuit, before.circuit.signals.size)
  panel.circuit.signals == before.circuit.signals
    and panel.circuit.bypasses.grants == before.circuit.bypasses.grants
    and panel.journal == before.journal
}

proof fn waits_join(start: Panel, middle: Panel, end: Panel) {
  require middle.has_waited(start) and end.has_waited(middle)
  claim end.has_waited(start)

  journal.waits_join(
    start.journal, middle.journal, end.journal, start.circuit, middle.circuit, end.circuit,
  )
}

// A bypass leaves out the same members by their names as its grant does by their numbers.
proof fn sparing_by_name(panel: Panel, bypass: Bypass, grant: Grant, at: Moment) {
  require panel.is_granted(grant, bypass)
  claim panel.can_spare(bypass, at) == circuit.leaves_enough(
    panel.circuit.matrix,
    panel.circuit.others_at(at, grant.name) + [grant],
  )

  matrix = panel.circuit.matrix
  grants = panel.circuit.others_at(at, grant.name) + [grant]
  prove every vote, column in matrix.columns {
    column.count(link => panel.is_left_in(bypass, at, vote, link))
      == column.count(link => not circuit.is_named(grants, vote, link))
  } by {
    prove every link in column {
      panel.is_left_in(bypass, at, vote, link) == not circuit.is_named(grants, vote, link)
    }
  }
}

// The same episodes are ended whether they're picked out by their keys or once they're described.
proof fn picking_before_describing(panel: Panel, keys: [journal.Key]) {
  require every key in keys { panel.journal.has(key) }
  claim if panel.describe_episodes(keys) returns all
      and panel.describe_episodes(
        keys.filter(key => panel.journal.is_finished(key, panel.now()))
      ) returns picked {
    picked == all.filter(episode => episode.ended is some(end) and end < panel.now())
  }

  if every key in keys { panel.describe_key(key) returns _ } {
    prove keys
        .map(key => panel.describe_key(key))
        .filter(episode => episode.ended is some(end) and end < panel.now())
      == keys
        .filter(key => panel.journal.is_finished(key, panel.now()))
        .map(key => panel.describe_key(key))
  }
}
