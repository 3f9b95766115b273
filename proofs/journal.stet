// Lemmas about the journal.

part of journal

// Observing the end of one step writes up the whole of it.
pub proof fn observing_one_step(before: Journal, after: Journal, start: Circuit, end: Circuit) {
  require timeline.is_one_step(start, end)
  require before.is_current(start) and before.is_up_to(start.now)
  require after.has_observed(before, end, released: none)
  claim after.has_waited(before, start, end)

  prove every effect, column in end.matrix.columns {
    every link in column {
      timeline.called_for(start, end, effect, link, end.now) == end.calls_for(effect, link, end.now)
    }
  }
}

// What's written up for two waits, one after the other, is what would be for both as one.
pub proof fn waits_join(
  first: Journal,
  second: Journal,
  third: Journal,
  start: Circuit,
  middle: Circuit,
  end: Circuit,
) {
  require timeline.has_waited(start, middle) and timeline.has_waited(middle, end)
  require first.entries.size == start.signals.size
  require second.has_waited(first, start, middle) and third.has_waited(second, middle, end)
  claim timeline.has_waited(start, end) and third.has_waited(first, start, end)

  timeline.waits_join(start, middle, end)
  prove every effect, entries in first.entries {
    is_written_up(entries, third.entries[effect], start, end, effect)
  } by {
    timeline.same_calls(start, middle, end, effect)
    time = end.signals[effect].on_since
    prove every member: Cell {
      if start.matrix.needed_by(member.effect) is not none {
        timeline.was_voted_by(start, end, effect, member, time)
          == if time <= middle.now {
            timeline.was_voted_by(start, middle, effect, member, time)
          } else {
            timeline.was_voted_by(middle, end, effect, member, time)
          }
      }
    } by {
      timeline.same_calls(start, middle, end, member.effect)
    }

    prove is_written_up(entries, second.entries[effect], start, middle, effect)
    prove is_written_up(second.entries[effect], third.entries[effect], middle, end, effect)
  }
}

// A wait can only be written up in one way.
pub proof fn waits_agree(
  before: Journal,
  one: Journal,
  other: Journal,
  start: Circuit,
  one_end: Circuit,
  other_end: Circuit,
) {
  require one.has_waited(before, start, one_end) and other.has_waited(before, start, other_end)
  require one_end.signals == other_end.signals
  claim one == other

  prove every effect, entries in one.entries { entries == other.entries[effect] } by {
    prove is_written_up(before.entries[effect], entries, start, one_end, effect)
    prove is_written_up(before.entries[effect], other.entries[effect], start, other_end, effect)
    at = before.entries[effect].size
    if at < entries.size {
      prove entries[at].first_causes == other.entries[effect][at].first_causes
      prove entries[at].first_members == other.entries[effect][at].first_members
    }
  }
}
