// Each effect's episodes, and the causes that came first in them.

import ./circuit { Circuit }

pub data Entry { started: Moment, ended: Moment?, was_reset: Bool, first_causes: Set<Size> }

// Each signal has a list of entries, oldest first, and only the last can be open.
pub type Journal { pub readonly entries: List<List<Entry>> }

pub fn Journal.new(signal_count: Size) -> Journal {
  Journal { entries: List.filled(signal_count, List<Entry>()) }
}

// Has to be called after every change to the circuit, or a short episode would be missed.
pub fn Journal.observe(edit self, circuit: Circuit) {
  for effect in circuit.matrix.input_count..circuit.signals.size {
    if circuit.signals[effect].is_on {
      note_on(edit @entries[effect], circuit, effect)
    } else {
      note_off(edit @entries[effect], circuit.now)
    }
  }
}

// Marks an effect's latest episode as ended by a reset, so that the next trip starts a new one.
pub fn Journal.note_reset(edit self, effect: Size) {
  edit entries = @entries[effect]
  entries[entries.size - 1].was_reset = true
}

// Drops the episodes that can no longer change.
pub fn Journal.drop_finished(edit self, now: Moment) {
  for edit entries in @entries { entries.retain(entry => not entry.is_finished(now)) }
}

// One that ended in this very instant may yet carry on.
fn Entry.is_finished(self, now: Moment) -> Bool { @ended is some(ended) and ended < now }

// If one cause clears and another arrives in one instant, that's one episode in either order.
fn Entry.can_continue(self, now: Moment) -> Bool { not @was_reset and not @is_finished(now) }

fn note_on(edit entries: List<Entry>, circuit: Circuit, effect: Size) {
  now = circuit.now
  if not (entries.last() is some(last) and last.can_continue(now)) {
    entries.push(Entry { started: now, ended: none, was_reset: false, first_causes: Set() })
  }

  edit entry = entries[entries.size - 1]
  entry.ended = none
  if entry.started != now { return }
  for link in circuit.matrix.columns[effect] {
    if circuit.acts(effect, link) { entry.first_causes.add(link.cause) }
  }
}

fn note_off(edit entries: List<Entry>, now: Moment) {
  if edit entries.last() is some(last) and last.ended is none { last.ended = now }
}
