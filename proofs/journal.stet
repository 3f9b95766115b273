// Lemmas about the journal.

part of journal

// Observing the end of one step writes up the whole of it.
pub proof fn observing_one_step(before: Journal, after: Journal, start: Circuit, end: Circuit) {
  require timeline.is_one_step(start, end)
  require before.is_current(start) and before.is_up_to(start.now)
  require before.knows_latches(start) and before.makes_sense()
  require after.has_observed(before, end, released: none)
  claim after.has_waited(before, start, end)

  prove every target, column in end.matrix.columns {
    every link in column {
      timeline.called_for(start, end, target, link, end.now) == end.calls_for(target, link, end.now)
    }
  }
}

// What's written up for two waits, one after the other, is what would be for both as one.
pub proof fn waits_join(
  first: Journal,
  second: Journal,
  third: Journal,
  start: Circuit,
  middle: Circuit,
  end: Circuit,
) {
  require timeline.has_waited(start, middle) and timeline.has_waited(middle, end)
  require first.entries.size == start.signals.size
  require second.has_waited(first, start, middle) and third.has_waited(second, middle, end)
  claim timeline.has_waited(start, end) and third.has_waited(first, start, end)

  timeline.waits_join(start, middle, end)
  prove every effect, entries in first.entries {
    is_written_up(entries, third.entries[effect], start, end, effect)
  } by {
    timeline.same_calls(start, middle, end, effect)
    time = end.signals[effect].on_since
    prove every member: Seat {
      if start.matrix.needed_by(member.vote) is not none {
        timeline.was_voted_by(start, end, effect, member, time)
          == if time <= middle.now {
            timeline.was_voted_by(start, middle, effect, member, time)
          } else {
            timeline.was_voted_by(middle, end, effect, member, time)
          }
      }
    } by {
      timeline.same_calls(start, middle, end, member.vote)
    }

    if third.entries[effect].last() is some(last) { latches_join(last, start, middle, end, effect) }
    prove is_written_up(entries, second.entries[effect], start, middle, effect)
    prove is_written_up(second.entries[effect], third.entries[effect], middle, end, effect)
  }
}

// A latch that's set in either of two waits is set at the same time, and by the same causes, in
// both as one.
proof fn latches_join(entry: Entry, start: Circuit, middle: Circuit, end: Circuit, effect: Size) {
  require timeline.has_waited(start, middle) and timeline.has_waited(middle, end)
  require effect < start.signals.size
  claim if is_latch_written_up(entry, start, middle, effect)
      or (not middle.signals[effect].is_latched
        and is_latch_written_up(entry, middle, end, effect)) {
    is_latch_written_up(entry, start, end, effect)
  }

  timeline.same_calls(start, middle, end, effect)
  prove every time: Moment {
    if time <= middle.now {
      timeline.was_latching(start, end, effect, time)
        == timeline.was_latching(start, middle, effect, time)
    }
  }

  prove every time: Moment {
    if time >= middle.now {
      timeline.was_latching(start, end, effect, time)
        == timeline.was_latching(middle, end, effect, time)
    }
  }

  prove every time: Moment {
    if time <= middle.now and timeline.was_latching(start, middle, effect, time) {
      middle.signals[effect].is_latched
    }
  }
}

// A wait can only be written up in one way.
pub proof fn waits_agree(
  before: Journal,
  one: Journal,
  other: Journal,
  start: Circuit,
  one_end: Circuit,
  other_end: Circuit,
) {
  require one.has_waited(before, start, one_end) and other.has_waited(before, start, other_end)
  require one_end.signals == other_end.signals
  claim one == other

  prove every effect, entries in one.entries { entries == other.entries[effect] } by {
    prove is_written_up(before.entries[effect], entries, start, one_end, effect)
    prove is_written_up(before.entries[effect], other.entries[effect], start, other_end, effect)
    at = before.entries[effect].size
    if at < entries.size {
      prove entries[at].first_causes == other.entries[effect][at].first_causes
      prove entries[at].first_members == other.entries[effect][at].first_members
    }

    if entries.last() is some(last) and other.entries[effect].last() is some(other_last) {
      prove last.latched == other_last.latched
      prove last.latched_by == other_last.latched_by
    }
  }
}

// Some keys come in the same order whether they're picked out before the sort or after it.
proof fn picking_before_sorting(keys: [Key], is_picked: fn(Key) -> Bool) {
  claim keys.filter(is_picked).sorted() == keys.sorted().filter(is_picked)

  // Both lists have the same keys, and both are in order.
  permutation_filter(keys.sorted(), keys, is_picked)
  picking_keeps_order(keys.sorted(), is_picked)
  permutation_sorted(
    keys.filter(is_picked).sorted(),
    keys.sorted().filter(is_picked),
    (a, b) => a < b,
  )
}

proof fn picking_keeps_order(keys: [Key], is_picked: fn(Key) -> Bool) {
  spec picked = keys.filter(is_picked)

  require every later in 0..keys.size {
    every earlier in 0..later { keys[earlier] <= keys[later] }
  }

  claim every later in 0..picked.size {
    every earlier in 0..later { picked[earlier] <= picked[later] }
  }
}
