// Turns what the circuit and the journal know by number into the answers that a user gets by name.

part of interlock

// The calls that list episodes share this, so that the prover can compare their answers.
fn Panel.describe_episodes(self, keys: [journal.Key]) -> List<Episode> {
  proved require every key in keys { @journal.has(key) }
  claim every key in keys { @describe_episode(key) returns _ }
  claim result == keys.map(key => @describe_episode(key))

  keys.map(key => @describe_episode(key))
}

fn Panel.describe_episode(self, key: journal.Key) -> Episode {
  proved require @journal.has(key)
  claim @tells_of(result, key.1, @journal.entries[key.1][key.2])

  (_, effect, index) = key
  entry = @journal.entries[effect][index]
  Episode {
    effect: @circuit.matrix.names[effect],
    started: entry.started,
    ended: entry.ended,
    first_causes: @sorted_names(entry.first_causes),
    first_votes: @describe_first_votes(entry),
    latched: entry.latched,
    latched_by: @sorted_names(entry.latched_by),
  }
}

fn Panel.describe_first_votes(self, entry: Entry) -> List<FirstVote> {
  proved require every cause in entry.first_causes { cause < @circuit.signals.size }
  claim @tells_of_votes(result, entry)

  votes = entry.first_causes.keys().filter(cause => @circuit.matrix.is_vote(cause)).sorted()
  described = votes.map(vote => @describe_first_vote(vote, entry))
  prove every vote in 0..@circuit.signals.size {
    votes.has(vote) == (entry.first_causes.has(vote) and @circuit.matrix.needs[vote] is not none)
  }

  described
}

fn Panel.describe_first_vote(self, vote: Size, entry: Entry) -> FirstVote {
  require vote < @circuit.signals.size
  claim @tells_of_vote(result, vote, entry)

  var members = List<Size>()
  for place, link in @circuit.matrix.columns[vote] {
    invariant members
      == range_list(0, place)
        .filter(done => entry.first_members.has(Seat { vote, place: done }))
        .map(done => @circuit.matrix.columns[vote][done].cause)

    if entry.first_members.has(Seat { vote, place }) { members.push(link.cause) }
  }

  FirstVote { vote: @circuit.matrix.names[vote], members: @names(members) }
}

fn Panel.describe_hold(self, effect: Size) -> Hold {
  require effect < @circuit.signals.size
  claim @explains(result, effect)

  upstream = @circuit.all_blockers(effect)
  Hold {
    effect: @circuit.matrix.names[effect],
    is_latched: @circuit.signals[effect].is_latched,
    blockers: @names(@circuit.blockers(effect)),
    inputs_to_clear: @inputs_among(upstream),
    resets_first: @latches_among(upstream),
    votes_to_clear: @votes_among(upstream),
  }
}

fn Panel.inputs_among(self, signals: [Size]) -> List<Text> {
  spec matrix = @circuit.matrix

  claim every name: Text {
    result.has(name)
      == (signals.has(matrix.number_of(name)) and matrix.number_of(name) < matrix.input_count)
  }

  @names(signals.filter(signal => signal < @circuit.matrix.input_count))
}

fn Panel.latches_among(self, signals: [Size]) -> List<Text> {
  spec matrix = @circuit.matrix

  proved require @are_in_order(signals)
  claim @are_named_in_order(result)
  claim every name: Text {
    result.has(name)
      == (signals.has(matrix.number_of(name))
        and @circuit.signals[matrix.number_of(name)].is_latched)
  }

  @names(signals.filter(signal => @circuit.signals[signal].is_latched))
}

fn Panel.votes_among(self, signals: [Size]) -> List<VoteToClear> {
  spec matrix = @circuit.matrix

  proved require @are_in_order(signals)
  claim @explains_each_once(result)
  claim every vote, name in matrix.names {
    result.any(listed => listed.vote == name)
      == (signals.has(vote) and matrix.needs[vote] is not none)
  }

  signals
    .filter(signal => @circuit.matrix.is_vote(signal))
    .map(vote => @describe_vote_to_clear(vote))
}

fn Panel.describe_vote_to_clear(self, vote: Size) -> VoteToClear {
  require vote < @circuit.signals.size
  proved require @circuit.matrix.needed_by(vote) is not none
  claim @explains_vote(result, vote)

  members = @circuit.counting(vote)
  VoteToClear {
    vote: @circuit.matrix.names[vote],
    members: @names(members),
    must_go_off: members.size - @circuit.matrix.needed(vote) + 1,
  }
}

fn Panel.names(self, signals: [Size]) -> List<Text> {
  proved require every signal in signals { signal < @circuit.signals.size }
  claim @are_named(signals, result)
  claim every name: Text {
    result.has(name) == signals.has(@circuit.matrix.number_of(name))
  }

  signals.map(signal => @circuit.matrix.names[signal])
}

fn Panel.sorted_names(self, signals: Set<Size>) -> List<Text> {
  proved require every signal in signals { signal < @circuit.signals.size }
  claim @lists_once(result, signals)

  @names(signals.keys().sorted())
}
