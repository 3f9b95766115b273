// Lemmas about the journal.

part of journal

// Observing after each step of a wait writes up the whole of it.
pub proof fn observing_each_step(
  first: Journal,
  before: Journal,
  after: Journal,
  start: Circuit,
  middle: Circuit,
  end: Circuit,
) {
  require timeline.has_waited(start, middle) and timeline.is_one_step(middle, end)
  require before.is_current(middle) and before.is_up_to(middle.now)
  require before.has_waited(first, start, middle)
    and after.has_observed(before, end, released: none)
  claim after.has_waited(first, start, end)

  timeline.waits_join(start, middle, end)
  prove every effect, entries in first.entries {
    if end.signals[effect].is_on and not start.signals[effect].is_on {
      adds_episode(entries, after.entries[effect], end.signals[effect].on_since)
        and every cause: Size {
          after.entries[effect][entries.size].first_causes.has(cause)
            == timeline.was_called_by(start, end, effect, cause, end.signals[effect].on_since)
        }
    } else {
      identical(after.entries[effect], entries)
    }
  } by {
    timeline.same_calls(start, middle, end, effect)
    prove every link in end.matrix.columns[effect] {
      timeline.called_for(start, end, effect, link, end.now) == end.calls_for(effect, link, end.now)
    }

    if middle.signals[effect].is_on or not end.signals[effect].is_on {
      prove identical(after.entries[effect], before.entries[effect])
    } else {
      prove adds_episode(before.entries[effect], after.entries[effect], end.now)
    }
  }
}
