// Each effect's episodes, and the causes that came first in them.

part proofs/journal

import ./bypasses { Cell }
import ./circuit { Circuit }
import ./timeline

pub data Entry {
  started: Moment,
  ended: Moment? = none,
  was_reset: Bool = false,
  first_causes: Set<Size> = Set(),
  first_members: Set<Cell> = Set(),  // The members that counted in the votes among those.
}

// Each signal has a list of entries, oldest first.
pub type Journal { pub readonly entries: List<List<Entry>> }
  claim every entries in @entries { is_orderly(entries) }
  claim every effect, entries in @entries {
    every entry in entries {
      every cause in entry.first_causes { cause < effect }
    }
  }

pub fn Journal.new(signal_count: Size) -> Journal {
  Journal { entries: List.filled(signal_count, List<Entry>()) }
}

// Has to be called after every change to the circuit, or a short episode would be missed.
pub fn Journal.observe(edit self, circuit: Circuit) {
  require @entries.size == circuit.signals.size
  claim if (old self).is_up_to(circuit.now) { @is_up_to(circuit.now) }
  claim if (old self).is_up_to(circuit.now)
      and (old self).makes_sense()
      and (old self).can_explain(circuit) {
    @makes_sense()
  }

  claim @is_current(circuit)
  claim @has_observed(old self, circuit, released: none)
  claim every effect, before in old @entries {
    only_adds_ties(before, @entries[effect], circuit, effect)
  }

  for effect in circuit.matrix.input_count..circuit.signals.size {
    invariant if (old self).is_up_to(circuit.now) { @is_up_to(circuit.now) }
    invariant every later in effect..@entries.size {
      identical(@entries[later], (old @entries)[later])
    }

    invariant if (old self).is_up_to(circuit.now)
        and (old self).makes_sense()
        and (old self).can_explain(circuit) {
      @makes_sense()
    }

    if circuit.matrix.is_vote(effect) { continue }
    prove circuit.matrix.is_effect(effect)
    if circuit.signals[effect].is_on {
      note_on(edit @entries[effect], circuit, effect)
    } else {
      note_off(edit @entries[effect], circuit.now)
    }
  }
}

// Marks an effect's latest episode as ended by a reset, so that the next trip starts a new one.
pub fn Journal.note_reset(edit self, effect: Size) {
  require effect < @entries.size and @entries[effect].last()?.ended is not none
  claim @has_noted_reset(old self, effect)
  claim if (old self).makes_sense() { @makes_sense() }

  edit entries = @entries[effect]
  entries[entries.size - 1].was_reset = true
}

// Drops the episodes that can no longer change.
pub fn Journal.drop_finished(edit self, now: Moment) {
  claim @entries.size == old @entries.size
  claim every effect, before in old @entries { keeps_open(before, @entries[effect]) }
  claim @has_dropped_finished(old self, now)
  claim if (old self).makes_sense() { @makes_sense() }

  for edit entries in @entries { entries.retain(entry => not entry.is_finished(now)) }
}

// One that ended in this very instant may yet carry on.
fn Entry.is_finished(self, now: Moment) -> Bool { @ended is some(ended) and ended < now }

// If one cause clears and another arrives in one instant, that's one episode in either order.
fn Entry.can_continue(self, now: Moment) -> Bool { not @was_reset and not @is_finished(now) }

fn note_on(edit entries: List<Entry>, circuit: Circuit, effect: Size) {
  require effect < circuit.signals.size
  claim is_open(entries) and has_all_ties(entries, circuit, effect)
  claim is_noted_on(old entries, entries, circuit, effect)
  claim every link in circuit.matrix.columns[effect] {
    if entries.size > old entries.size and circuit.calls_for(effect, link, circuit.now) {
      not entries[entries.size - 1].first_causes.is_empty()
    }
  }

  claim only_adds_ties(old entries, entries, circuit, effect)
  claim if is_orderly(old entries) { is_orderly(entries) }

  now = circuit.now
  if not (entries.last() is some(last) and last.can_continue(now)) {
    entries.push(Entry { started: now })
  }

  edit entry = entries[entries.size - 1]
  entry.ended = none
  if entry.started != now { return }
  add_callers(edit entry.first_causes, edit entry.first_members, circuit, effect)
}

fn add_callers(edit causes: Set<Size>, edit members: Set<Cell>, circuit: Circuit, effect: Size) {
  require effect < circuit.signals.size
  claim every cause: Size {
    causes.has(cause) == ((old causes).has(cause) or circuit.is_called_by(effect, cause))
  }

  claim every member: Cell {
    members.has(member) == ((old members).has(member) or circuit.is_voted_by(effect, member))
  }

  spec column = circuit.matrix.columns[effect]
  for done, link in circuit.matrix.columns[effect] {
    invariant every cause: Size {
      causes.has(cause)
        == ((old causes).has(cause) or any index in 0..done {
          column[index].cause == cause and circuit.calls_for(effect, column[index], circuit.now)
        })
    }

    invariant every member: Cell {
      members.has(member)
        == ((old members).has(member)
          or (circuit.matrix.needed_by(member.effect) is not none
            and circuit.is_called_by(member.effect, member.cause)
            and any index in 0..done {
              column[index].cause == member.effect
                and circuit.calls_for(effect, column[index], circuit.now)
            }))
    }

    if not circuit.acts(effect, link) { continue }
    causes.add(link.cause)
    if circuit.matrix.is_vote(link.cause) { add_members(edit members, circuit, link.cause) }
  }
}

fn add_members(edit members: Set<Cell>, circuit: Circuit, vote: Size) {
  require vote < circuit.signals.size
  proved require circuit.matrix.needed_by(vote) is not none
  claim every member: Cell {
    members.has(member)
      == ((old members).has(member)
        or (member.effect == vote and circuit.is_called_by(vote, member.cause)))
  }

  for member in circuit.counting(vote) { members.add(Cell { cause: member, effect: vote }) }
}

fn note_off(edit entries: List<Entry>, now: Moment) {
  claim is_noted_off(old entries, entries, now)

  if edit entries.last() is some(last) and last.ended is none { last.ended = now }
}

// The claims are written in these terms, which are never compiled.

// An effect has an open episode just when it's on, and no first cause is missing from a new one.
pub spec fn Journal.is_current(self, circuit: Circuit) -> Bool {
  @entries.size == circuit.signals.size
    and every effect in circuit.matrix.input_count..@entries.size {
      if circuit.matrix.is_effect(effect) {
        is_open(@entries[effect]) == circuit.signals[effect].is_on
          and if circuit.signals[effect].is_on { has_all_ties(@entries[effect], circuit, effect) }
      }
    }
}

// All that happens to the journal after a change to the circuit.
pub spec fn Journal.has_observed(
  self,
  earlier: Journal,
  circuit: Circuit,
  released: Size?,
) -> Bool {
  @entries.size == earlier.entries.size and every effect, before in earlier.entries {
    if not circuit.matrix.is_effect(effect) {
      identical(@entries[effect], before)
    } else if effect == released {
      before.last() is some(last) and identical(@entries[effect], with_last(before, Entry {
        ..last,
        ended: circuit.now,
        was_reset: true,
      }))
    } else if circuit.signals[effect].is_on {
      is_noted_on(before, @entries[effect], circuit, effect)
    } else {
      is_noted_off(before, @entries[effect], circuit.now)
    }
  }
}

// All that happens to the journal during a wait.
pub spec fn Journal.has_waited(self, earlier: Journal, start: Circuit, end: Circuit) -> Bool {
  @entries.size == earlier.entries.size and every effect, before in earlier.entries {
    is_written_up(before, @entries[effect], start, end, effect)
  }
}

// An effect that comes on during a wait gets an episode that starts at that instant, and its first
// causes are just those that called for it then, with the members that counted in them.
spec fn is_written_up(
  before: [Entry],
  after: [Entry],
  start: Circuit,
  end: Circuit,
  effect: Size,
) -> Bool {
  signal = end.signals.get(effect) else return false
  if not start.matrix.is_effect(effect)
      or not signal.is_on
      or timeline.was_on(start, effect, start.now) {
    return identical(after, before)
  }

  adds_episode(before, after, signal.on_since)
    and (every cause: Size {
      after[before.size].first_causes.has(cause)
        == timeline.was_called_by(start, end, effect, cause, signal.on_since)
    })
    and every member: Cell {
      after[before.size].first_members.has(member)
        == timeline.was_voted_by(start, end, effect, member, signal.on_since)
    }
}

// An operator is never shown an episode with no first cause, one that ends before it starts, or two
// of one effect that overlap.
pub spec fn Journal.makes_sense(self) -> Bool {
  every entries in @entries {
    every index, entry in entries {
      not entry.first_causes.is_empty()
        and entry.started <= (entry.ended else entry.started)
        and every earlier in 0..index {
          entries[earlier].ended is some(end) and end <= entry.started
        }
    }
  }
}

// Each effect that has come on since the journal was written has a cause that calls for it.
spec fn Journal.can_explain(self, circuit: Circuit) -> Bool {
  @entries.size == circuit.signals.size
    and every effect in circuit.matrix.input_count..@entries.size {
      if circuit.matrix.is_effect(effect)
          and circuit.signals[effect].is_on
          and not is_open(@entries[effect]) {
        any link in circuit.matrix.columns[effect] { circuit.calls_for(effect, link, circuit.now) }
      }
    }
}

// Nothing is recorded for a later time.
pub spec fn Journal.is_up_to(self, now: Moment) -> Bool {
  every entries in @entries {
    every entry in entries { entry.started <= now and (entry.ended else now) <= now }
  }
}

pub spec fn Journal.has_noted_reset(self, earlier: Journal, effect: Size) -> Bool {
  @entries.size == earlier.entries.size and every number, before in earlier.entries {
    if number == effect and before.last() is some(last) {
      identical(@entries[number], with_last(before, Entry { ..last, was_reset: true }))
    } else {
      identical(@entries[number], before)
    }
  }
}

pub spec fn Journal.has_dropped_finished(self, earlier: Journal, now: Moment) -> Bool {
  @entries.size == earlier.entries.size and every effect, before in earlier.entries {
    identical(
      @entries[effect],
      before.filter(entry => not (entry.ended is some(end) and end < now)),
    )
  }
}

// An effect that's on carries on its last episode if that's open, or has only just ended and not by
// a reset. Otherwise it starts a new one.
spec fn is_noted_on(before: [Entry], after: [Entry], circuit: Circuit, effect: Size) -> Bool {
  entry = after.last() else return false
  if before.last() is some(last)
      and not last.was_reset
      and (last.ended else circuit.now) >= circuit.now {
    identical(after, with_last(before, Entry {
      ..last,
      ended: none,
      first_causes: entry.first_causes,
      first_members: entry.first_members,
    }))
      and if last.started == circuit.now {
        (every cause: Size {
          entry.first_causes.has(cause)
            == (last.first_causes.has(cause) or circuit.is_called_by(effect, cause))
        })
          and every member: Cell {
            entry.first_members.has(member)
              == (last.first_members.has(member) or circuit.is_voted_by(effect, member))
          }
      } else {
        identical(entry.first_causes, last.first_causes)
          and identical(entry.first_members, last.first_members)
      }
  } else {
    adds_episode(before, after, circuit.now)
      and (every cause: Size {
        entry.first_causes.has(cause) == circuit.is_called_by(effect, cause)
      })
      and every member: Cell {
        entry.first_members.has(member) == circuit.is_voted_by(effect, member)
      }
  }
}

spec fn is_noted_off(before: [Entry], after: [Entry], now: Moment) -> Bool {
  if before.last() is some(last) and last.ended is none {
    identical(after, with_last(before, Entry { ..last, ended: now }))
  } else {
    identical(after, before)
  }
}

spec fn adds_episode(before: [Entry], after: [Entry], started: Moment) -> Bool {
  entry = after.last() else return false
  identical(after, before + [entry])
    and entry.started == started
    and entry.ended is none
    and not entry.was_reset
}

spec fn with_last(entries: [Entry], last: Entry) -> [Entry] {
  entries[..max(entries.size - 1, 0)] + [last]
}

// Only the last episode can be open, and not if it was reset.
spec fn is_orderly(entries: [Entry]) -> Bool {
  every index, entry in entries {
    if entry.ended is none { index == entries.size - 1 and not entry.was_reset }
  }
}

spec fn is_open(entries: [Entry]) -> Bool { entries.last() is some(last) and last.ended is none }

spec fn keeps_open(before: [Entry], after: [Entry]) -> Bool {
  if is_open(before) { identical(after.last(), before.last()) } else { not is_open(after) }
}

spec fn has_all_ties(entries: [Entry], circuit: Circuit, effect: Size) -> Bool {
  if entries.last() is some(last) and last.started == circuit.now {
    every link in circuit.matrix.columns[effect] {
      if circuit.calls_for(effect, link, circuit.now) { last.first_causes.has(link.cause) }
    }
  }
}

// No episode loses its start or a first cause. One gains a first cause only at the instant when it
// starts, and only if that cause calls for the effect.
spec fn only_adds_ties(before: [Entry], after: [Entry], circuit: Circuit, effect: Size) -> Bool {
  before.size <= after.size and every index, entry in after {
    is_old = index < before.size
    entry.started == (if is_old { before[index].started } else { circuit.now })
      and every cause: Size {
        if is_old and before[index].first_causes.has(cause) {
          entry.first_causes.has(cause)
        } else if entry.first_causes.has(cause) {
          entry.started == circuit.now and any link in circuit.matrix.columns[effect] {
            link.cause == cause and circuit.calls_for(effect, link, circuit.now)
          }
        }
      }
  }
}
