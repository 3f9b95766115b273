// Each effect's episodes, with the causes that came first in them and those that latched it.

part proofs/journal

import ./circuit { Circuit }
import ./matrix { Link }
import ./seats { Seat, Seats }
import ./timeline

pub data Entry {
  started: Moment,
  ended: Moment? = none,
  was_reset: Bool = false,
  first_causes: Set<Size> = Set(),
  first_members: Seats = Seats.new(),  // The members that counted in the votes among those.
  latched: Moment? = none,             // It can only latch once, since a reset ends the episode.
  latched_by: Set<Size> = Set(),
}

// When an entry started, its effect and its place in that effect's list. Episodes are given in the
// order of their keys.
pub type Key = (Moment, Size, Size)

// Each signal has a list of entries, oldest first.
pub type Journal { pub readonly entries: List<List<Entry>> }
  claim every entries in @entries { is_orderly(entries) }
  claim every effect, entries in @entries { have_earlier_causes(entries, effect) }

pub fn Journal.new(signal_count: Size) -> Journal {
  Journal { entries: List.filled(signal_count, List<Entry>()) }
}

// Has to be called after every change to the circuit, or a short episode would be missed.
pub fn Journal.observe(edit self, circuit: Circuit) {
  spec is_explained = (old self).is_up_to(circuit.now)
    and (old self).makes_sense()
    and (old self).can_explain(circuit)

  require @entries.size == circuit.signals.size
  claim if (old self).is_up_to(circuit.now) { @is_up_to(circuit.now) }
  claim if is_explained { @makes_sense() }
  claim @is_current(circuit)
  claim @has_observed(old self, circuit, released: none)

  // A vote may trip many effects at once, so its members are counted once and kept here.
  var counted = Seats.new()
  for target in circuit.matrix.input_count..circuit.signals.size {
    invariant if (old self).is_up_to(circuit.now) { @is_up_to(circuit.now) }
    invariant if is_explained { @makes_sense() }
    invariant every later in target..@entries.size {
      identical(@entries[later], (old @entries)[later])
    }

    if circuit.matrix.is_vote(target) { continue }
    prove circuit.matrix.is_effect(target)
    if circuit.signals[target].is_on {
      note_on(edit @entries[target], edit counted, circuit, target)
    } else {
      note_off(edit @entries[target], circuit.now)
    }
  }
}

// Marks an effect's latest episode as ended by a reset, so that the next trip starts a new one.
pub fn Journal.note_reset(edit self, effect: Size) {
  require effect < @entries.size and @entries[effect].last()?.ended is not none
  claim @has_noted_reset(old self, effect)
  claim if (old self).makes_sense() { @makes_sense() }

  edit entries = @entries[effect]
  entries[entries.size - 1].was_reset = true
}

// The key of every entry, by effect.
pub fn Journal.keys(self) -> List<Key> {
  claim result.size == @entries.sum(entries => entries.size)
  claim every key in result { @has(key) }
  claim every effect, entries in @entries {
    every index, entry in entries { result.has((entry.started, effect, index)) }
  }

  var keys = List<Key>()
  for effect, entries in @entries {
    for index, entry in entries { keys.push((entry.started, effect, index)) }
  }

  keys
}

pub fn Journal.latest_key(self, effect: Size) -> Key? {
  require effect < @entries.size

  entries = @entries[effect]
  ((try entries.last()).started, effect, entries.size - 1)
}

// The keys of the episodes that can no longer change, in order. Only those are sorted.
pub fn Journal.finished_keys(self, now: Moment) -> List<Key> {
  claim result == @keys().sorted().filter(key => @is_finished(key, now)) by {
    picking_before_sorting(@keys(), key => @is_finished(key, now))
  }

  @keys().filter(key => @is_finished(key, now)).sorted()
}

pub fn Journal.is_finished(self, key: Key, now: Moment) -> Bool {
  @entries.get(key.1)?.get(key.2) is some(entry) and entry.is_finished(now)
}

// Drops the episodes that can no longer change.
pub fn Journal.drop_finished(edit self, now: Moment) {
  claim @entries.size == old @entries.size
  claim @has_dropped_finished(old self, now)
  claim if (old self).is_up_to(now) { @is_up_to(now) }
  claim if (old self).makes_sense() { @makes_sense() }

  for edit entries in @entries { entries.retain(entry => not entry.is_finished(now)) }
}

// One that ended in this very instant may yet carry on.
fn Entry.is_finished(self, now: Moment) -> Bool { @ended is some(ended) and ended < now }

// If one cause clears and another arrives in one instant, that's one episode in either order.
fn Entry.can_continue(self, now: Moment) -> Bool { not @was_reset and not @is_finished(now) }

fn note_on(edit entries: List<Entry>, edit counted: Seats, circuit: Circuit, effect: Size) {
  require effect < circuit.signals.size
  proved require are_counted(counted, circuit)
  claim are_counted(counted, circuit)
  claim is_open(entries) and has_all_first_causes(entries, circuit, effect)
  claim is_noted_on(old entries, entries, circuit, effect)
  claim if is_orderly(old entries) { is_orderly(entries) }
  claim if have_earlier_causes(old entries, effect) { have_earlier_causes(entries, effect) }
  claim if is_orderly(old entries)
      and are_sensible(old entries)
      and are_up_to(old entries, circuit.now)
      and has_causes(old entries, circuit, effect) {
    are_sensible(entries)
  }

  now = circuit.now
  if not (entries.last() is some(last) and last.can_continue(now)) {
    entries.push(Entry { started: now })
  }

  edit entry = entries[entries.size - 1]
  entry.ended = none
  if circuit.signals[effect].is_latched and entry.latched is none { entry.latched = now }
  if entry.started == now or entry.latched == now {
    entry.add_callers(edit counted, circuit, effect)
  }

  // Any one cause is enough to show that neither list is empty.
  prove every link in circuit.matrix.columns[effect] {
    (if entry.started == now and circuit.calls_for(effect, link, now) {
      entry.first_causes.has(link.cause)
    })
      and if entry.latched == now and circuit.sets_latch(effect, link, now) {
        entry.latched_by.has(link.cause)
      }
  }
}

// Every change in the instant of a trip comes through here, so the two rules share one scan.
fn Entry.add_callers(edit self, edit counted: Seats, circuit: Circuit, effect: Size) {
  spec column = circuit.matrix.columns[effect]

  require effect < circuit.signals.size
  proved require are_counted(counted, circuit)
  claim are_counted(counted, circuit)
  claim has_added_callers(old self, self, circuit, effect, column)

  for done, link in circuit.matrix.columns[effect] {
    invariant are_counted(counted, circuit)
    invariant has_added_callers(old self, self, circuit, effect, column[..done])

    if not circuit.acts(effect, link) { continue }

    // What calls in an episode's first instant is a first cause, and a vote brings its members.
    if @started == circuit.now {
      @first_causes.add(link.cause)
      if circuit.matrix.is_vote(link.cause) {
        vote = link.cause
        if not counted.has_vote(vote) { counted.put(vote, circuit.counting_places(vote)) }
        @first_members.add_from(counted, vote)
      }
    }

    // What calls in the latch's instant, and is marked to latch, has latched it.
    if @latched == circuit.now and link.mark is :latched | :latched_after(_) {
      @latched_by.add(link.cause)
    }
  }
}

fn note_off(edit entries: List<Entry>, now: Moment) {
  claim is_noted_off(old entries, entries, now)

  if edit entries.last() is some(last) and last.ended is none { last.ended = now }
}

// The claims are written in these terms, which are never compiled.

pub spec fn Journal.has(self, key: Key) -> Bool {
  (started, effect, index) = key
  effect < @entries.size
    and index < @entries[effect].size
    and @entries[effect][index].started == started
}

// An effect has an open episode just when it's on, and no first cause is missing from a new one.
pub spec fn Journal.is_current(self, circuit: Circuit) -> Bool {
  @entries.size == circuit.signals.size
    and every target in circuit.matrix.input_count..@entries.size {
      if circuit.matrix.is_effect(target) {
        is_open(@entries[target]) == circuit.signals[target].is_on
          and if circuit.signals[target].is_on {
            has_all_first_causes(@entries[target], circuit, target)
          }
      }
    }
}

// An effect is latched just when its open episode says so, and only a reset ends such an episode.
pub spec fn Journal.knows_latches(self, circuit: Circuit) -> Bool {
  @entries.size == circuit.signals.size and every effect, entries in @entries {
    is_latched = circuit.signals[effect].is_latched
    (if is_latched { is_open_and_latched(entries) }) and every entry in entries {
      if entry.latched is not none and not entry.was_reset { is_latched and entry.ended is none }
    }
  }
}

// All that happens to the journal after a change to the circuit.
pub spec fn Journal.has_observed(
  self,
  earlier: Journal,
  circuit: Circuit,
  released: Size?,
) -> Bool {
  @entries.size == earlier.entries.size and every effect, before in earlier.entries {
    if not circuit.matrix.is_effect(effect) {
      identical(@entries[effect], before)
    } else if effect == released {
      before.last() is some(last) and identical(@entries[effect], with_last(before, Entry {
        ..last,
        ended: circuit.now,
        was_reset: true,
      }))
    } else if circuit.signals[effect].is_on {
      is_noted_on(before, @entries[effect], circuit, effect)
    } else {
      is_noted_off(before, @entries[effect], circuit.now)
    }
  }
}

// All that happens to the journal during a wait.
pub spec fn Journal.has_waited(self, earlier: Journal, start: Circuit, end: Circuit) -> Bool {
  @entries.size == earlier.entries.size and every effect, before in earlier.entries {
    is_written_up(before, @entries[effect], start, end, effect)
  }
}

// An effect that comes on during a wait gets an episode that starts at that instant, and its first
// causes are just those that called for it then, with the members that counted in them. One that
// latches has that written into its episode, whether it's a new one or not.
spec fn is_written_up(
  before: [Entry],
  after: [Entry],
  start: Circuit,
  end: Circuit,
  effect: Size,
) -> Bool {
  signal = end.signals.get(effect) else return false
  if not start.matrix.is_effect(effect) or not signal.is_on { return identical(after, before) }
  if timeline.was_on(start, effect, start.now) {
    if signal.is_latched == start.signals[effect].is_latched { return identical(after, before) }
    last = before.last() else return false
    entry = after.last() else return false
    return is_latch_written_up(entry, start, end, effect)
      and identical(after, with_last(before, Entry {
        ..last,
        latched: entry.latched,
        latched_by: entry.latched_by,
      }))
  }

  adds_episode(before, after, signal.on_since)
    and (if signal.is_latched {
      is_latch_written_up(after[before.size], start, end, effect)
    } else {
      after[before.size].latched is none and after[before.size].latched_by.is_empty()
    })
    and (every cause: Size {
      after[before.size].first_causes.has(cause)
        == timeline.was_called_by(start, end, effect, cause, signal.on_since)
    })
    and every member: Seat {
      after[before.size].first_members.has(member)
        == timeline.was_voted_by(start, end, effect, member, signal.on_since)
    }
}

// An entry has the first instant at which a cause that's marked to latch called for its effect, and
// just those that did so then.
spec fn is_latch_written_up(entry: Entry, start: Circuit, end: Circuit, effect: Size) -> Bool {
  entry.latched is some(time)
    and timeline.latches_at(start, end, effect, time)
    and every cause: Size {
      entry.latched_by.has(cause) == timeline.was_latched_by(start, end, effect, cause, time)
    }
}

// An operator is never shown an episode with no first cause, one that ends before it starts, or two
// of one effect that overlap. Nor is a latch without a cause, or outside its episode.
pub spec fn Journal.makes_sense(self) -> Bool {
  every entries in @entries { are_sensible(entries) }
}

spec fn are_sensible(entries: [Entry]) -> Bool {
  every index, entry in entries {
    not entry.first_causes.is_empty()
      and entry.started <= (entry.ended else entry.started)
      and entry.latched_by.is_empty() == (entry.latched is none)
      and (if entry.latched is some(time) { entry.started <= time <= (entry.ended else time) })
      and every earlier in 0..index { entries[earlier].ended is some(end) and end <= entry.started }
  }
}

// Each effect that has come on or latched since the journal was written has a cause for that.
spec fn Journal.can_explain(self, circuit: Circuit) -> Bool {
  @entries.size == circuit.signals.size
    and every target in circuit.matrix.input_count..@entries.size {
      if circuit.matrix.is_effect(target) and circuit.signals[target].is_on {
        has_causes(@entries[target], circuit, target)
      }
    }
}

spec fn has_causes(entries: [Entry], circuit: Circuit, effect: Size) -> Bool {
  column = circuit.matrix.columns[effect]
  (is_open(entries) or any link in column { circuit.calls_for(effect, link, circuit.now) })
    and if circuit.signals[effect].is_latched and not is_open_and_latched(entries) {
      any link in column { circuit.sets_latch(effect, link, circuit.now) }
    }
}

// Nothing is recorded for a later time.
pub spec fn Journal.is_up_to(self, now: Moment) -> Bool {
  every entries in @entries { are_up_to(entries, now) }
}

spec fn are_up_to(entries: [Entry], now: Moment) -> Bool {
  every entry in entries {
    entry.started <= now and (entry.ended else now) <= now and (entry.latched else now) <= now
  }
}

pub spec fn Journal.has_noted_reset(self, earlier: Journal, effect: Size) -> Bool {
  @entries.size == earlier.entries.size and every number, before in earlier.entries {
    if number == effect and before.last() is some(last) {
      identical(@entries[number], with_last(before, Entry { ..last, was_reset: true }))
    } else {
      identical(@entries[number], before)
    }
  }
}

pub spec fn Journal.has_dropped_finished(self, earlier: Journal, now: Moment) -> Bool {
  @entries.size == earlier.entries.size and every effect, before in earlier.entries {
    identical(
      @entries[effect],
      before.filter(entry => not (entry.ended is some(end) and end < now)),
    )
  }
}

// An effect that's on carries on its last episode if that's open, or has only just ended and not by
// a reset. Otherwise it starts a new one.
spec fn is_noted_on(before: [Entry], after: [Entry], circuit: Circuit, effect: Size) -> Bool {
  entry = after.last() else return false
  column = circuit.matrix.columns[effect]
  if before.last() is some(last)
      and not last.was_reset
      and (last.ended else circuit.now) >= circuit.now {
    reopened = Entry { ..last, ended: none, latched: latch_time(last.latched, circuit, effect) }
    identical(after, with_last(before, entry))
      and has_added_callers(reopened, entry, circuit, effect, column)
  } else {
    fresh = Entry { started: circuit.now, latched: latch_time(none, circuit, effect) }
    adds_episode(before, after, circuit.now)
      and has_added_callers(fresh, entry, circuit, effect, column)
  }
}

// An episode keeps the first time at which its effect was latched.
spec fn latch_time(known: Moment?, circuit: Circuit, effect: Size) -> Moment? {
  if known is none and circuit.signals[effect].is_latched { circuit.now } else { known }
}

// An entry has gained the callers among some of its effect's links, and nothing else has changed.
spec fn has_added_callers(
  before: Entry,
  after: Entry,
  circuit: Circuit,
  effect: Size,
  links: [Link],
) -> Bool {
  identical(after, Entry {
    ..before,
    first_causes: after.first_causes,
    first_members: after.first_members,
    latched_by: after.latched_by,
  })
    and has_added_first_causes(before, after, circuit, effect, links)
    and has_added_latched_by(before, after, circuit, effect, links)
}

// An episode gains first causes, and their members, only in the instant when it starts.
spec fn has_added_first_causes(
  before: Entry,
  after: Entry,
  circuit: Circuit,
  effect: Size,
  links: [Link],
) -> Bool {
  if before.started != circuit.now {
    return identical(after.first_causes, before.first_causes)
      and identical(after.first_members, before.first_members)
  }

  (every cause: Size {
    after.first_causes.has(cause)
      == (before.first_causes.has(cause) or circuit.is_called_by(effect, cause, links))
  })
    and every member: Seat {
      after.first_members.has(member)
        == (before.first_members.has(member) or circuit.is_voted_by(effect, member, links))
    }
}

// It gains causes that latched it only in the instant when it latches.
spec fn has_added_latched_by(
  before: Entry,
  after: Entry,
  circuit: Circuit,
  effect: Size,
  links: [Link],
) -> Bool {
  if before.latched != circuit.now { return identical(after.latched_by, before.latched_by) }
  every cause: Size {
    after.latched_by.has(cause)
      == (before.latched_by.has(cause) or circuit.is_latched_by(effect, cause, links))
  }
}

// Of each vote that's there at all, these are just the members that count.
spec fn are_counted(seats: Seats, circuit: Circuit) -> Bool {
  every seat: Seat {
    if seats.has_vote(seat.vote) { seats.has(seat) == circuit.counts(seat) }
  }
}

spec fn is_noted_off(before: [Entry], after: [Entry], now: Moment) -> Bool {
  if before.last() is some(last) and last.ended is none {
    identical(after, with_last(before, Entry { ..last, ended: now }))
  } else {
    identical(after, before)
  }
}

spec fn adds_episode(before: [Entry], after: [Entry], started: Moment) -> Bool {
  entry = after.last() else return false
  identical(after, before + [entry])
    and entry.started == started
    and entry.ended is none
    and not entry.was_reset
}

spec fn with_last(entries: [Entry], last: Entry) -> [Entry] {
  entries[..max(entries.size - 1, 0)] + [last]
}

// Only the last episode can be open, and not if it was reset.
spec fn is_orderly(entries: [Entry]) -> Bool {
  every index, entry in entries {
    if entry.ended is none { index == entries.size - 1 and not entry.was_reset }
  }
}

// Every cause that's recorded has a lower number than its effect.
spec fn have_earlier_causes(entries: [Entry], effect: Size) -> Bool {
  every entry in entries {
    (every cause in entry.first_causes { cause < effect })
      and every cause in entry.latched_by { cause < effect }
  }
}

spec fn is_open(entries: [Entry]) -> Bool { entries.last() is some(last) and last.ended is none }

spec fn is_open_and_latched(entries: [Entry]) -> Bool {
  entries.last() is some(last) and last.ended is none and last.latched is not none
}

spec fn has_all_first_causes(entries: [Entry], circuit: Circuit, effect: Size) -> Bool {
  if entries.last() is some(last) and last.started == circuit.now {
    every link in circuit.matrix.columns[effect] {
      if circuit.calls_for(effect, link, circuit.now) { last.first_causes.has(link.cause) }
    }
  }
}
