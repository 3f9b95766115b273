// Lemmas about single calls of a panel.

part of interlock

// Two waits, one after the other, are one wait.
proof fn waits_join(start: Panel, middle: Panel, end: Panel) {
  require middle.has_waited(start) and end.has_waited(middle)
  claim end.has_waited(start)

  journal.waits_join(
    start.journal, middle.journal, end.journal, start.circuit, middle.circuit, end.circuit,
  )
}

// A bypass leaves out the same members by their names as its grant does by their numbers.
proof fn sparing_by_name(panel: Panel, bypass: Bypass, grant: Grant, at: Moment) {
  require panel.is_granted(grant, bypass)
  claim panel.can_spare(bypass, at) == circuit.leaves_enough(
    panel.circuit.matrix,
    panel.circuit.others_at(at, grant.name) + [grant],
  )

  matrix = panel.circuit.matrix
  grants = panel.circuit.others_at(at, grant.name) + [grant]
  prove every vote, column in matrix.columns {
    column.count(link => panel.is_left_in(bypass, at, vote, link))
      == column.count(link => not circuit.is_bypassed(grants, vote, link))
  } by {
    prove every link in column {
      panel.is_left_in(bypass, at, vote, link) == not circuit.is_bypassed(grants, vote, link)
    }
  }
}

// The same episodes are ended whether they're picked out by their keys or once they're described.
proof fn picking_before_describing(panel: Panel, keys: [journal.Key]) {
  require every key in keys { panel.journal.has(key) }
  claim if panel.describe_episodes(keys) returns all
      and panel.describe_episodes(
        keys.filter(key => panel.journal.is_finished(key, panel.now()))
      ) returns picked {
    picked == all.filter(episode => episode.ended is some(end) and end < panel.now())
  }
}
