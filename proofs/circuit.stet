// Lemmas about counting a vote's members.

part of circuit

pub proof fn same_calls_drive_alike(
  one: Circuit,
  other: Circuit,
  target: Size,
  earlier: Moment,
  later: Moment,
) {
  require identical(one.matrix, other.matrix) and target < one.signals.size
  require every link in one.matrix.columns[target] {
    one.calls_for(target, link, earlier) == other.calls_for(target, link, later)
  }

  claim one.is_driven(target, earlier) == other.is_driven(target, later)
}

pub proof fn fewer_bypasses_leave_more(matrix: Matrix, fewer: [Grant], more: [Grant]) {
  require leaves_enough(matrix, more) and every grant in fewer { more.has(grant) }
  claim leaves_enough(matrix, fewer)
}

// How a vote's state follows from the members that count, and how many are left to count.
pub proof fn tally(circuit: Circuit, vote: Size) {
  require circuit.is_settled() and circuit.matrix.needed_by(vote) is not none
  claim circuit.matrix.needs[vote] is some(needed)
    and circuit.signals[vote].is_on == (circuit.counted(vote).size >= needed)
    and circuit.matrix.columns[vote].size - circuit.left_out(vote).size >= needed

  column = circuit.matrix.columns[vote]
  grants = circuit.bypasses.grants
  prove circuit.is_right(vote, circuit.now) and leaves_enough_in(circuit.matrix, grants, vote)
  prove circuit.counted(vote).size
    == column.count(link => circuit.is_unbypassed(vote, link, circuit.now))
  prove circuit.left_out(vote).size == column.count(link => is_bypassed(grants, vote, link))
}
