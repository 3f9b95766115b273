// The claims in interlock.stet are written in these terms, which are never compiled.

part of interlock

// The panel at a later time, if no call comes first.
fn Panel.advanced(self, to: Moment) -> Panel {
  require to >= @now()
  claim result.now() == to and result.has_waited(self)
  claim if to == @now() { identical(result, self) }

  var later = copy self
  later.advance(to) catch _ { never }
  later
}

// Whether this is what an earlier panel has become, with no call in between.
spec fn Panel.has_waited(self, earlier: Panel) -> Bool {
  timeline.has_waited(earlier.circuit, @circuit)
    and @journal.has_waited(earlier.journal, earlier.circuit, @circuit)
}

// Whether this is an earlier panel after one change, which may be the release of one latch.
spec fn Panel.follows(self, earlier: Panel, released: Size?) -> Bool {
  @circuit.now == earlier.circuit.now
    and @circuit.follows(earlier.circuit, released)
    and @journal.has_observed(earlier.journal, @circuit, released)
}

spec fn Panel.is_effect_on(self, name: Str) -> Bool {
  any effect in @circuit.matrix.input_count..@circuit.signals.size {
    @circuit.matrix.is_effect(effect)
      and @circuit.matrix.names[effect] == name
      and @circuit.signals[effect].is_on
  }
}

spec fn Panel.are_named(self, signals: [Size], names: [Text]) -> Bool {
  names.size == signals.size
    and every index, signal in signals { @circuit.matrix.names.get(signal) == names[index] }
}

// Whether an episode gives just what an entry of the journal does.
spec fn Panel.tells_of(self, episode: Episode, effect: Size, entry: Entry) -> Bool {
  @circuit.matrix.names.get(effect) == episode.effect
    and episode.started == entry.started
    and episode.ended == entry.ended
    and @lists_once(episode.first_causes, entry.first_causes)
    and @tells_of_votes(episode.first_votes, entry)
    and episode.latched == entry.latched
    and @lists_once(episode.latched_by, entry.latched_by)
}

spec fn Panel.lists_once(self, listed: [Text], signals: Set<Size>) -> Bool {
  listed.size == signals.size
    and every signal, name in @circuit.matrix.names { listed.has(name) == signals.has(signal) }
}

spec fn Panel.tells_of_votes(self, votes: [FirstVote], entry: Entry) -> Bool {
  opaque
  matrix = @circuit.matrix
  (every vote, name in matrix.names {
    votes.any(first => first.vote == name)
      == (entry.first_causes.has(vote) and matrix.needs[vote] is not none)
  }) and every first in votes { @tells_of_vote(first, matrix.number_of(first.vote), entry) }
}

spec fn Panel.tells_of_vote(self, first: FirstVote, vote: Size, entry: Entry) -> Bool {
  column = @circuit.matrix.columns.get(vote) else return false
  kept = range_list(0, column.size).filter(place => entry.first_members.has(Seat { vote, place }))
  @circuit.matrix.names[vote] == first.vote
    and @are_named(kept.map(place => column[place].cause), first.members)
}

spec fn Panel.is_recorded(self, episode: Episode) -> Bool {
  any effect, entries in @journal.entries {
    any entry in entries { @tells_of(episode, effect, entry) }
  }
}

// Whether a hold lists all that's behind an effect and nothing else, with causes before effects.
spec fn Panel.explains(self, hold: Hold, effect: Size) -> Bool {
  matrix = @circuit.matrix
  matrix.names.get(effect) == hold.effect
    and hold.is_latched == @circuit.signals[effect].is_latched
    and (every name: Text {
      signal = matrix.number_of(name)
      is_behind = holding.is_behind(@circuit, signal, effect)
      hold.blockers.has(name) == holding.blocks(@circuit, signal, effect)
        and hold.inputs_to_clear.has(name) == (is_behind and signal < matrix.input_count)
        and hold.resets_first.has(name) == (is_behind and @circuit.signals[signal].is_latched)
    })
    and @explains_votes(hold.votes_to_clear, effect)
    and @are_named_in_order(hold.resets_first)
}

// Whether these are signals' numbers, each once, with causes before their effects.
spec fn Panel.are_in_order(self, signals: [Size]) -> Bool {
  every later, signal in signals {
    signal < @circuit.signals.size and every earlier in 0..later { signals[earlier] < signal }
  }
}

spec fn Panel.are_named_in_order(self, names: [Text]) -> Bool {
  matrix = @circuit.matrix
  every later, name in names {
    every earlier in 0..later { matrix.number_of(names[earlier]) < matrix.number_of(name) }
  }
}

// Whether a hold lists each vote that's behind an effect once, and no other.
spec fn Panel.explains_votes(self, votes: [VoteToClear], effect: Size) -> Bool {
  opaque
  matrix = @circuit.matrix
  (every vote, name in matrix.names {
    votes.any(listed => listed.vote == name)
      == (holding.is_behind(@circuit, vote, effect) and matrix.needs[vote] is not none)
  }) and @explains_each_once(votes)
}

spec fn Panel.explains_each_once(self, votes: [VoteToClear]) -> Bool {
  every later, listed in votes {
    @explains_vote(listed, @circuit.matrix.number_of(listed.vote))
      and every earlier in 0..later { votes[earlier].vote != listed.vote }
  }
}

spec fn Panel.explains_vote(self, listed: VoteToClear, vote: Size) -> Bool {
  @circuit.matrix.needed_by(vote) is some(needed)
    and @circuit.matrix.names[vote] == listed.vote
    and @are_named(@circuit.counted(vote), listed.members)
    and listed.members.size - listed.must_go_off == needed - 1
}

// Whether a bypass, with the others in force at its time, leaves each vote the members it needs.
spec fn Panel.can_spare(self, bypass: Bypass, at: Moment) -> Bool {
  opaque
  matrix = @circuit.matrix
  every vote, column in matrix.columns {
    if matrix.needs[vote] is some(needed) {
      column.count(link => @is_left_in(bypass, at, vote, link)) >= needed
    }
  }
}

spec fn Panel.is_left_in(self, bypass: Bypass, at: Moment, vote: Size, link: Link) -> Bool {
  not circuit.is_bypassed(@circuit.others_at(at, bypass.name), vote, link)
    and every pair in bypass.intersections {
      not @has_names(Cell { cause: link.cause, target: vote }, pair)
    }
}

spec fn Panel.is_granted(self, grant: Grant, bypass: Bypass) -> Bool {
  grant.name == bypass.name
    and grant.until == bypass.until
    and grant.cells.size == bypass.intersections.size
    and every index, cell in grant.cells { @has_names(cell, bypass.intersections[index]) }
}

// Whether the bypass of this name is now just as given, in its old place, and no other has changed.
spec fn Panel.has_amended(self, before: [Grant], bypass: Bypass) -> Bool {
  grants = @circuit.bypasses.grants
  grants.size == before.size and every place, grant in before {
    if grant.name == bypass.name {
      @is_granted(grants[place], bypass)
    } else {
      grants[place] == grant
    }
  }
}

spec fn Panel.is_marked(self, pair: (Text, Text)) -> Bool {
  any target, column in @circuit.matrix.columns {
    any link in column { @has_names(Cell { cause: link.cause, target }, pair) }
  }
}

spec fn Panel.grants_at(self, time: Moment) -> [Grant] {
  @circuit.bypasses.grants.filter(grant => time < grant.until)
}

spec fn Panel.has_names(self, cell: Cell, pair: (Text, Text)) -> Bool {
  names = @circuit.matrix.names
  cell.cause < names.size
    and cell.target < names.size
    and (names[cell.cause], names[cell.target]) == pair
}
