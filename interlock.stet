// Evaluates a matrix of causes against protective effects.
//
// A Panel has no clock of its own. Each call that changes it says when it happens, and the panel
// first works through all that falls due up to and including that time. Its answers describe the
// time of the latest call. A call that fails changes nothing.

pub module

// The claims are about calls that return, and a panic would leave a plant with no answer.
must only panic explicitly

part proofs/rules

import ./bypasses { Cell, Grant, with_amended }
import ./circuit { Circuit }
import ./holding
import ./journal { Entry, Journal }
import ./matrix { Link, Matrix }
import ./seats { Seat }
import ./timeline

pub type Mark = matrix.Mark
pub type Intersection = matrix.Intersection
pub type Vote = matrix.Vote
pub type MatrixError = matrix.MatrixError

pub type PanelError =
  | out_of_order(Moment)  // The panel has already reached this later time.
  | unknown_input(Text)
  | unknown_effect(Text)
  | unknown_vote(Text)
  | unmarked(Text, Text)      // The matrix has no intersection of this cause and this effect.
  | not_a_member(Text, Text)  // This name isn't a member of this vote.
  | too_few_members(Text)     // A bypass would leave this vote fewer members than it needs.
  | empty_bypass(Text)
  | bypass_already_over(Text)
  | bypass_name_in_use(Text)
  | unknown_bypass(Text)

pub PanelError is Shown {
  fn text(self) -> Text {
    match self {
      :out_of_order(now) => "time can't go back, and the panel has reached {now}"
      :unknown_input(name) => "{name} isn't a declared input"
      :unknown_effect(name) => "{name} isn't a declared effect"
      :unknown_vote(name) => "{name} isn't a declared vote"
      :unmarked(cause, effect) => "{cause} isn't marked against {effect}"
      :not_a_member(name, vote) => "{name} isn't a member of {vote}"
      :too_few_members(vote) => "the bypass would leave {vote} fewer members than it needs"
      :empty_bypass(name) => "the bypass {name} names no intersection"
      :bypass_already_over(name) => "the bypass {name} has to end after it starts"
      :bypass_name_in_use(name) => "a bypass called {name} is already in force"
      :unknown_bypass(name) => "no bypass called {name} is in force"
    }
  }
}

pub data Bypass {
  name: Text,  // Any name that no other bypass in force has, such as a permit's number.
  intersections: List<(Text, Text)>,  // Each is a cause and an effect, or a member and its vote.
  until: Moment,  // The first instant that it no longer covers.
}

// How a vote stands. Its members are always listed in the order in which it declares them.
pub data Standing {
  is_on: Bool,
  needed: Int,
  counting: List<Text>,  // The members that are on, and aren't bypassed in this vote.
  bypassed: List<Text>,  // Those that are bypassed in it, whether or not they're on.
}

// Why an effect is on, and what it would take to release it.
pub data Hold {
  effect: Text,
  is_latched: Bool,  // If it isn't, it goes off by itself once its blockers clear.
  blockers: List<Text>,  // Its own causes that have to clear, which may be effects or votes.
  inputs_to_clear: List<Text>,  // The inputs that are behind those, through any chain of effects.
  resets_first: List<Text>,  // The latched effects in those chains, in an order that works.
  votes_to_clear: List<VoteToClear> = [],  // The votes at which those chains stop.
}

// A vote that holds an effect. It's clear once enough of these members are off, whichever they are.
pub data VoteToClear { vote: Text, members: List<Text>, must_go_off: Int }

pub type ResetResult = released | not_latched | blocked(Hold)

// One unbroken time for which an effect was on.
pub data Episode {
  effect: Text,
  started: Moment,
  ended: Moment?,  // None while it lasts.
  first_causes: List<Text>,  // All that reached the effect at the instant when it started.
  first_votes: List<FirstVote> = [],  // The votes among those.
  latched: Moment? = none,  // When the effect latched, if it has in this episode.
  latched_by: List<Text> = [],  // All that are marked to latch, and reached it at that instant.
}

// A vote that came first, with each member that counted while it called for the effect in the
// episode's first instant.
pub data FirstVote { vote: Text, members: List<Text> }

pub type Panel { circuit: Circuit, journal: Journal }
  claim @circuit.is_settled() and @journal.is_current(@circuit)
  claim @journal.is_up_to(@circuit.now) and @journal.makes_sense()
  claim @journal.knows_latches(@circuit)
  claim every grant in @circuit.bypasses.grants {
    every cell in grant.cells { cell.cause < cell.effect < @circuit.signals.size }
  }
  claim every pub method {
    if fails { identical(self, old self) }
  }
  claim every pub method { identical(@circuit.matrix, old @circuit.matrix) }
  claim every pub method except [bypass, amend_bypass, end_bypass] {
    @circuit.bypasses.grants == (old self).grants_at(@now())
  }
  claim every pub method except [set] {
    every input in 0..@circuit.matrix.input_count {
      @circuit.signals[input].is_on == (old @circuit.signals)[input].is_on
    }
  }
  // A call first lets time pass, exactly as `advance` does, and only then makes its change.
  claim every pub method except [advance, reset, take_ended_episodes] {
    if succeeds { @follows((old self).advanced(@now()), released: none) }
  }
  claim every pub method except [reset] {
    every effect, signal in old @circuit.signals {
      if signal.is_latched { @circuit.signals[effect].is_latched }
    }
  }

// Makes a panel whose inputs are all clear. `inputs` are the causes that come from outside.
pub fn Panel.new(
  inputs: [Text],
  effects: [Text],
  intersections: [Intersection],
  start: Moment,
  votes: [Vote] = [],
) -> Panel fails MatrixError {
  claim if succeeds {
    result.circuit.matrix.is_made_of(inputs, effects, intersections, votes)
      and result.now() == start
      and result.circuit.bypasses.grants.is_empty()
      and result.circuit.signals.all(signal => not signal.is_on and not signal.is_latched)
      and result.journal.entries.all(entries => entries.is_empty())
  }

  // No signal has a past, so even a cause that comes on at the start waits out its whole delay.
  claim if succeeds {
    result.circuit.signals.all(signal => signal.last_dropped is none)
  }

  checked = Matrix.new(inputs, effects, intersections, votes)
  Panel { journal: Journal.new(checked.names.size), circuit: Circuit.new(checked, start) }
}

// Lets time pass.
pub fn Panel.advance(edit self, to: Moment) fails PanelError {
  claim fails == (to < old @now())
  claim (fails :out_of_order(_)) == (to < old @now())
  claim if succeeds { @now() == to }
  claim @has_waited(old self)
  claim if to == old @now() { identical(self, old self) }
  claim terminates

  @check_time(to)
  while @circuit.now < to {
    invariant @has_waited(old self)
    decreases to.micros() - @circuit.now.micros()

    spec before = self
    if @circuit.step_toward(to) {
      @journal.observe(@circuit)
      proof journal.observing_one_step(before.journal, @journal, before.circuit, @circuit)
    }

    proof waits_join(old self, before, self)
  }
}

// Turns an input on, or clears it. Repeating its present state doesn't restart a delay.
pub fn Panel.set(edit self, at: Moment, input: Str, is_on: Bool) fails PanelError {
  claim fails == (at < old @now() or (old @circuit.matrix).find_input(input) is none)
  claim (fails :out_of_order(_)) == (at < old @now())
  claim if succeeds {
    @now() == at
      and @circuit.matrix.find(input) is some(number)
      and @circuit.signals[number].is_on == is_on
  }

  claim every other in 0..@circuit.matrix.input_count {
    if @circuit.matrix.names[other] != input {
      @circuit.signals[other].is_on == (old @circuit.signals)[other].is_on
    }
  }

  @check_time(at)
  number = @find_input(input)
  @advance(at)
  @circuit.set(number, is_on)
  @journal.observe(@circuit)
}

// Makes the panel ignore some intersections for a time. It releases no latch, but a bypassed cause
// doesn't block a reset. Bypasses may overlap. To extend one, use `amend_bypass`.
// A member that's bypassed in a vote doesn't count there, and the number needed stays the same.
pub fn Panel.bypass(edit self, at: Moment, bypass: Bypass) fails PanelError {
  claim succeeds
    == (old @now() <= at < bypass.until
      and not bypass.intersections.is_empty()
      and not (old self).grants_at(at).any(grant => grant.name == bypass.name)
      and (every pair in bypass.intersections { (old self).is_marked(pair) })
      and (old self).can_spare(bypass, at))
  claim (fails :out_of_order(_)) == (at < old @now())
  claim if succeeds { @now() == at }
  claim if succeeds {
    @circuit.bypasses.grants.last() is some(grant)
      and @circuit.bypasses.grants == (old self).grants_at(at) + [grant]
      and @is_granted(grant, bypass)
  }

  @check_time(at)
  check_extent(bypass, at)
  if @has_bypass(bypass.name, at) { fail :bypass_name_in_use(bypass.name) }
  grant = @grant_for(bypass, at)
  prove @circuit.others_at(at, grant.name) == @grants_at(at)
  @advance(at)
  @circuit.bypass(grant)
  @journal.observe(@circuit)
}

// Gives the bypass in force that has this name a whole new list and a new end, earlier or later.
// It's one change, so what's in both lists stays covered without a break. It releases no latch.
pub fn Panel.amend_bypass(edit self, at: Moment, bypass: Bypass) fails PanelError {
  spec is_in_force = (old self).grants_at(at).any(grant => grant.name == bypass.name)

  claim succeeds
    == (old @now() <= at < bypass.until
      and is_in_force
      and not bypass.intersections.is_empty()
      and (every pair in bypass.intersections { (old self).is_marked(pair) })
      and (old self).can_spare(bypass, at))
  claim (fails :out_of_order(_)) == (at < old @now())
  claim (fails :unknown_bypass(_)) == (at >= old @now() and not is_in_force)
  claim if succeeds { @now() == at }
  claim if succeeds { @has_amended((old self).grants_at(at), bypass) }

  @check_time(at)
  if not @has_bypass(bypass.name, at) { fail :unknown_bypass(bypass.name) }
  check_extent(bypass, at)
  grant = @grant_for(bypass, at)
  spec others = @circuit.others_at(at, grant.name)
  @advance(at)
  proof circuit.fewer_bypasses_leave_more(
    @circuit.matrix,
    with_amended(@circuit.bypasses.grants, grant),
    others + [grant],
  )
  @circuit.amend_bypass(grant)
  @journal.observe(@circuit)
}

// Ends a bypass early.
pub fn Panel.end_bypass(edit self, at: Moment, name: Str) fails PanelError {
  claim succeeds == (at >= old @now() and (old self).grants_at(at).any(grant => grant.name == name))
  claim (fails :out_of_order(_)) == (at < old @now())
  claim if succeeds { @now() == at }
  claim if succeeds {
    @circuit.bypasses.grants == (old self).grants_at(at).filter(grant => grant.name != name)
  }

  @check_time(at)
  if not @has_bypass(name, at) { fail :unknown_bypass(name) }
  @advance(at)
  @circuit.end_bypass(name)
  @journal.observe(@circuit)
}

// Releases a latched effect, if all of its unbypassed causes are clear. A request that's blocked
// isn't remembered, so nothing restarts by surprise when the causes clear later.
pub fn Panel.reset(edit self, at: Moment, effect: Str) -> ResetResult fails PanelError {
  claim fails == (at < old @now() or (old @circuit.matrix).find_effect(effect) is none)
  claim (fails :out_of_order(_)) == (at < old @now())
  claim if succeeds and @circuit.matrix.find(effect) is some(number) {
    @now() == at and match result {
      :released => @circuit.is_clear(number) and not @circuit.signals[number].is_on
      :blocked(_) => @circuit.signals[number].is_latched and not @circuit.is_clear(number)
      :not_latched => not @circuit.signals[number].is_latched
    }
  }

  // It's judged by the state at the time of the request, and changes that only if it's granted.
  claim if succeeds and @circuit.matrix.find(effect) is some(number) {
    before = (old self).advanced(at)
    is_latched = before.circuit.signals[number].is_latched
    match result {
      :released =>
        is_latched and before.circuit.is_clear(number) and @follows(before, released: number)
      :blocked(hold) => is_latched
        and not before.circuit.is_clear(number)
        and identical(self, before)
        and @explains(hold, number)
      :not_latched => not is_latched and identical(self, before)
    }
  }

  // No other latch is ever released.
  claim every number, signal in old @circuit.signals {
    if signal.is_latched and not @circuit.signals[number].is_latched {
      succeeds and result is :released and @circuit.matrix.find(effect) == number
    }
  }

  @check_time(at)
  number = @find_effect(effect)
  @advance(at)
  if @circuit.reset(number) {
    @journal.observe(@circuit)
    @journal.note_reset(number)
    return :released
  }

  if @circuit.signals[number].is_latched { :blocked(@describe_hold(number)) } else { :not_latched }
}

// The time that the panel has reached.
pub fn Panel.now(self) -> Moment { @circuit.now }

// When to call `advance` next, if nothing else happens first. No answer changes before then.
pub fn Panel.next_deadline(self) -> Moment? {
  claim @circuit.is_next_deadline(result)

  @circuit.next_deadline()
}

pub fn Panel.is_in_force(self, effect: Str) -> Bool fails PanelError {
  claim fails == (@circuit.matrix.find_effect(effect) is none)
  claim if succeeds { result == @is_effect_on(effect) }

  @circuit.signals[@find_effect(effect)].is_on
}

// The effects that are on, each after any that cause it.
pub fn Panel.in_force(self) -> List<Text> {
  claim every name: Text { result.has(name) == @is_effect_on(name) }

  @names(@circuit.effects_on())
}

pub fn Panel.standing(self, vote: Str) -> Standing fails PanelError {
  spec matrix = @circuit.matrix
  spec asked = matrix.number_of(vote)

  claim fails == (matrix.needed_by(asked) is none)
  claim if succeeds {
    result.is_on == @circuit.signals[asked].is_on
      and matrix.needed_by(asked) == result.needed
      and @are_named(@circuit.counted(asked), result.counting)
      and @are_named(@circuit.left_out(asked), result.bypassed)
  }

  claim if succeeds { result.is_on == (result.counting.size >= result.needed) }
  claim if succeeds {
    matrix.columns[asked].size - result.bypassed.size >= result.needed
  }

  // No bypasses of its members can hide a fault that all of them report.
  claim if succeeds and matrix.columns[asked].all(link => @circuit.signals[link.cause].is_on) {
    result.is_on
  }

  number = @circuit.matrix.find_vote(vote) else fail :unknown_vote(vote)
  proof circuit.tally(@circuit, number)
  Standing {
    is_on: @circuit.signals[number].is_on,
    needed: @circuit.matrix.needed(number),
    counting: @names(@circuit.counting(number)),
    bypassed: @names(@circuit.bypassed(number)),
  }
}

// What holds an effect on, or none if it's off.
pub fn Panel.hold(self, effect: Str) -> Hold? fails PanelError {
  claim fails == (@circuit.matrix.find_effect(effect) is none)
  claim if succeeds { (result is not none) == @is_effect_on(effect) }
  claim if succeeds and result is some(hold) { @explains(hold, @circuit.matrix.number_of(effect)) }

  number = @find_effect(effect)
  if @circuit.signals[number].is_on { @describe_hold(number) } else { none }
}

// What holds each effect that's on, in the order of `in_force`.
pub fn Panel.holds(self) -> List<Hold> {
  claim result.map(hold => hold.effect) == @in_force()
  claim every hold in result { @explains(hold, @circuit.matrix.number_of(hold.effect)) }

  @circuit.effects_on().map(effect => @describe_hold(effect))
}

// The bypasses that are in force, oldest first.
pub fn Panel.bypasses(self) -> List<Bypass> {
  claim result.size == @circuit.bypasses.grants.size
  claim every index, grant in @circuit.bypasses.grants { @is_granted(grant, result[index]) }

  names = @circuit.matrix.names
  @circuit.bypasses.grants.map(grant => Bypass {
    name: grant.name,
    intersections: grant.cells.map(cell => (names[cell.cause], names[cell.effect])),
    until: grant.until,
  })
}

// Every episode, in the order in which they started.
pub fn Panel.episodes(self) -> List<Episode> {
  claim result.size == @journal.entries.sum(entries => entries.size)
  claim every index in 1..result.size { result[index - 1].started <= result[index].started }
  claim every episode in result { @is_recorded(episode) }
  claim every effect, entries in @journal.entries {
    every entry in entries {
      any episode in result { @tells_of(episode, effect, entry) }
    }
  }

  @describe_episodes(@journal.keys().sorted())
}

// An effect's present episode, or else the last one that the panel has kept.
pub fn Panel.latest_episode(self, effect: Str) -> Episode? fails PanelError {
  claim fails == (@circuit.matrix.find_effect(effect) is none)
  claim if succeeds and @circuit.matrix.find(effect) is some(number) {
    match @journal.entries[number].last() {
      some(entry) => result is some(episode) and @tells_of(episode, number, entry)
      none => result is none
    }
  }

  // Whoever resets an effect can learn when it latched, and from what.
  claim if succeeds and @circuit.matrix.find(effect) is some(number) {
    if @circuit.signals[number].is_latched {
      result is some(episode)
        and episode.latched is some(time)
        and episode.started <= time <= @now()
        and not episode.latched_by.is_empty()
    }
  }

  number = @find_effect(effect)
  @describe_episode(number, try @journal.entries[number].last())
}

// Removes and returns the episodes that ended before the present instant. A program that runs for
// long should call this now and then, since the panel otherwise keeps them all.
pub fn Panel.take_ended_episodes(edit self) -> List<Episode> {
  claim identical(@circuit, old @circuit) and @journal.has_dropped_finished(old @journal, @now())
  claim result
    == (old self).episodes().filter(episode => episode.ended is some(end) and end < @now())

  // An episode can have thousands of members, so only those that are handed over are described.
  finished = @journal.keys().filter(key => @journal.is_finished(key, @now())).sorted()
  proof journal.picking_before_sorting(@journal.keys(), key => @journal.is_finished(key, @now()))
  ended = @describe_episodes(finished)
  proof picking_before_describing(self, @journal.keys().sorted())
  @journal.drop_finished(@now())
  ended
}

fn Panel.describe_episodes(self, keys: [journal.Key]) -> List<Episode> {
  proved require every key in keys { @journal.has(key) }
  claim every key in keys { @describe_key(key) returns _ }
  claim result == keys.map(key => @describe_key(key))

  keys.map(key => @describe_key(key))
}

fn Panel.describe_key(self, key: journal.Key) -> Episode {
  proved require @journal.has(key)

  (_, effect, index) = key
  @describe_episode(effect, @journal.entries[effect][index])
}

fn Panel.describe_episode(self, effect: Size, entry: Entry) -> Episode {
  require effect < @circuit.signals.size
  proved require every cause in entry.first_causes { cause < effect }
  proved require every cause in entry.latched_by { cause < effect }
  claim @tells_of(result, effect, entry)

  Episode {
    effect: @circuit.matrix.names[effect],
    started: entry.started,
    ended: entry.ended,
    first_causes: @sorted_names(entry.first_causes),
    first_votes: @describe_first_votes(entry),
    latched: entry.latched,
    latched_by: @sorted_names(entry.latched_by),
  }
}

fn Panel.describe_first_votes(self, entry: Entry) -> List<FirstVote> {
  proved require every cause in entry.first_causes { cause < @circuit.signals.size }
  claim @tells_of_votes(result, entry)

  votes = entry.first_causes.keys().filter(cause => @circuit.matrix.is_vote(cause)).sorted()
  described = votes.map(vote => @describe_first_vote(vote, entry))
  prove every vote in 0..@circuit.signals.size {
    votes.has(vote) == (entry.first_causes.has(vote) and @circuit.matrix.needs[vote] is not none)
  }

  described
}

fn Panel.describe_first_vote(self, vote: Size, entry: Entry) -> FirstVote {
  require vote < @circuit.signals.size
  claim @tells_of_vote(result, vote, entry)

  var members = List<Size>()
  for place, link in @circuit.matrix.columns[vote] {
    invariant members
      == range_list(0, place)
        .filter(done => entry.first_members.has(Seat { vote, place: done }))
        .map(done => @circuit.matrix.columns[vote][done].cause)

    if entry.first_members.has(Seat { vote, place }) { members.push(link.cause) }
  }

  FirstVote { vote: @circuit.matrix.names[vote], members: @names(members) }
}

// This comes before any other check, since the panel no longer knows how things stood back then.
fn Panel.check_time(self, at: Moment) {
  if at < @now() { fail PanelError.out_of_order(@now()) }
}

fn Panel.has_bypass(self, name: Str, at: Moment) -> Bool {
  @circuit.bypasses.grants.any(grant => grant.name == name and at < grant.until)
}

fn check_extent(bypass: Bypass, at: Moment) {
  // Whoever gives an empty list may mean "all of them", and would think that they were covered.
  if bypass.intersections.is_empty() { fail PanelError.empty_bypass(bypass.name) }
  if bypass.until <= at { fail PanelError.bypass_already_over(bypass.name) }
}

// Looks up what a bypass names, and checks that each vote can spare those members.
fn Panel.grant_for(self, bypass: Bypass, at: Moment) -> Grant {
  claim succeeds
    == ((every pair in bypass.intersections { @is_marked(pair) }) and @can_spare(bypass, at))
  claim not (fails PanelError.out_of_order(_)) and not (fails PanelError.unknown_bypass(_))
  claim if succeeds {
    @is_granted(result, bypass)
      and (every cell in result.cells { cell.cause < cell.effect < @circuit.signals.size })
      and circuit.leaves_enough(@circuit.matrix, @circuit.others_at(at, result.name) + [result])
  }

  cells = bypass.intersections.map(((cause, effect)) => @find_cell(cause, effect))
  grant = Grant { name: bypass.name, cells, until: bypass.until }
  proof sparing_by_name(self, bypass, grant, at)
  if @circuit.vote_left_short(grant, at) is some(vote) {
    fail PanelError.too_few_members(@circuit.matrix.names[vote])
  }

  grant
}

fn Panel.describe_hold(self, effect: Size) -> Hold {
  require effect < @circuit.signals.size
  claim @explains(result, effect)

  upstream = @circuit.all_blockers(effect)
  votes = upstream.filter(signal => @circuit.matrix.is_vote(signal))
  votes_to_clear = votes.map(vote => @describe_vote_to_clear(vote))
  prove every at, vote in votes { @circuit.matrix.number_of(votes_to_clear[at].vote) == vote }
  prove every later, vote in votes {
    every earlier in 0..later { votes[earlier] < vote }
  }

  prove every vote, name in @circuit.matrix.names {
    votes_to_clear.any(listed => listed.vote == name) == votes.has(vote)
  }

  prove @explains_votes(votes_to_clear, effect)
  hold = Hold {
    effect: @circuit.matrix.names[effect],
    is_latched: @circuit.signals[effect].is_latched,
    blockers: @names(@circuit.blockers(effect)),
    inputs_to_clear: @names(upstream.filter(signal => signal < @circuit.matrix.input_count)),
    resets_first: @names(upstream.filter(signal => @circuit.signals[signal].is_latched)),
    votes_to_clear,
  }

  // Each list is proved on its own, since all three at once is too long a search.
  spec matrix = @circuit.matrix
  prove every name: Text {
    hold.blockers.has(name) == holding.blocks(@circuit, matrix.number_of(name), effect)
  }

  // The inputs among the signals that are upstream.
  prove every name: Text {
    hold.inputs_to_clear.has(name)
      == (upstream.has(matrix.number_of(name)) and matrix.number_of(name) < matrix.input_count)
  }

  // And the latches among them.
  prove every name: Text {
    hold.resets_first.has(name)
      == (upstream.has(matrix.number_of(name))
        and @circuit.signals[matrix.number_of(name)].is_latched)
  }

  hold
}

fn Panel.describe_vote_to_clear(self, vote: Size) -> VoteToClear {
  require vote < @circuit.signals.size
  proved require @circuit.matrix.needed_by(vote) is not none
  claim @explains_vote(result, vote)

  members = @circuit.counting(vote)
  VoteToClear {
    vote: @circuit.matrix.names[vote],
    members: @names(members),
    must_go_off: members.size - @circuit.matrix.needed(vote) + 1,
  }
}

fn Panel.find_input(self, name: Str) -> Size {
  @circuit.matrix.find_input(name) else fail PanelError.unknown_input(name)
}

fn Panel.find_effect(self, name: Str) -> Size {
  @circuit.matrix.find_effect(name) else fail PanelError.unknown_effect(name)
}

fn Panel.find_cell(self, cause_name: Str, effect_name: Str) -> Cell {
  claim succeeds == @is_marked((cause_name, effect_name))
  claim if succeeds { @is_called(result, (cause_name, effect_name)) }

  vote = @circuit.matrix.find_vote(effect_name)
  effect = vote else @find_effect(effect_name)
  link = @circuit.matrix.columns[effect].first_where(link => {
    @circuit.matrix.names[link.cause] == cause_name
  }) else {
    if vote is not none { fail PanelError.not_a_member(cause_name, effect_name) }
    fail PanelError.unmarked(cause_name, effect_name)
  }

  Cell { cause: link.cause, effect }
}

fn Panel.names(self, signals: [Size]) -> List<Text> {
  proved require every signal in signals { signal < @circuit.signals.size }
  claim @are_named(signals, result)
  claim every name: Text {
    result.has(name) == signals.has(@circuit.matrix.number_of(name))
  }

  signals.map(signal => @circuit.matrix.names[signal])
}

fn Panel.sorted_names(self, signals: Set<Size>) -> List<Text> {
  proved require every signal in signals { signal < @circuit.signals.size }
  claim @lists_once(result, signals)

  @names(signals.keys().sorted())
}

// The panel at a later time, if no call comes first. Only claims use it.
fn Panel.advanced(self, to: Moment) -> Panel {
  require to >= @now()
  claim result.now() == to and result.has_waited(self)
  claim if to == @now() { identical(result, self) }

  var later = copy self
  later.advance(to) catch _ { never }
  later
}

// Whether this is what an earlier panel has become, with no call in between.
spec fn Panel.has_waited(self, earlier: Panel) -> Bool {
  timeline.has_waited(earlier.circuit, @circuit)
    and @journal.has_waited(earlier.journal, earlier.circuit, @circuit)
}

// Whether this is an earlier panel after one change, which may be the release of one latch.
spec fn Panel.follows(self, earlier: Panel, released: Size?) -> Bool {
  @circuit.now == earlier.circuit.now
    and @circuit.follows(earlier.circuit, released)
    and @journal.has_observed(earlier.journal, @circuit, released)
}

spec fn Panel.is_effect_on(self, name: Str) -> Bool {
  any effect in @circuit.matrix.input_count..@circuit.signals.size {
    @circuit.matrix.is_effect(effect)
      and @circuit.matrix.names[effect] == name
      and @circuit.signals[effect].is_on
  }
}

spec fn Panel.are_named(self, signals: [Size], names: [Text]) -> Bool {
  names.size == signals.size
    and every index, signal in signals { @circuit.matrix.names.get(signal) == names[index] }
}

// Whether an episode gives just what an entry of the journal does.
spec fn Panel.tells_of(self, episode: Episode, effect: Size, entry: Entry) -> Bool {
  @circuit.matrix.names.get(effect) == episode.effect
    and episode.started == entry.started
    and episode.ended == entry.ended
    and @lists_once(episode.first_causes, entry.first_causes)
    and @tells_of_votes(episode.first_votes, entry)
    and episode.latched == entry.latched
    and @lists_once(episode.latched_by, entry.latched_by)
}

spec fn Panel.lists_once(self, listed: [Text], signals: Set<Size>) -> Bool {
  listed.size == signals.size
    and every signal, name in @circuit.matrix.names { listed.has(name) == signals.has(signal) }
}

spec fn Panel.tells_of_votes(self, votes: [FirstVote], entry: Entry) -> Bool {
  opaque
  matrix = @circuit.matrix
  (every vote, name in matrix.names {
    votes.any(first => first.vote == name)
      == (entry.first_causes.has(vote) and matrix.needs[vote] is not none)
  }) and every first in votes { @tells_of_vote(first, matrix.number_of(first.vote), entry) }
}

spec fn Panel.tells_of_vote(self, first: FirstVote, vote: Size, entry: Entry) -> Bool {
  column = @circuit.matrix.columns.get(vote) else return false
  kept = range_list(0, column.size).filter(place => entry.first_members.has(Seat { vote, place }))
  @circuit.matrix.names[vote] == first.vote
    and @are_named(kept.map(place => column[place].cause), first.members)
}

spec fn Panel.is_recorded(self, episode: Episode) -> Bool {
  any effect, entries in @journal.entries {
    any entry in entries { @tells_of(episode, effect, entry) }
  }
}

// Whether a hold lists all that's behind an effect and nothing else, with causes before effects.
spec fn Panel.explains(self, hold: Hold, effect: Size) -> Bool {
  matrix = @circuit.matrix
  matrix.names.get(effect) == hold.effect
    and hold.is_latched == @circuit.signals[effect].is_latched
    and (every name: Text {
      signal = matrix.number_of(name)
      is_behind = holding.is_behind(@circuit, signal, effect)
      hold.blockers.has(name) == holding.blocks(@circuit, signal, effect)
        and hold.inputs_to_clear.has(name) == (is_behind and signal < matrix.input_count)
        and hold.resets_first.has(name) == (is_behind and @circuit.signals[signal].is_latched)
    })
    and @explains_votes(hold.votes_to_clear, effect)
    and every later, name in hold.resets_first {
      every earlier in 0..later {
        matrix.number_of(hold.resets_first[earlier]) < matrix.number_of(name)
      }
    }
}

// Whether a hold lists each vote that's behind an effect once, and no other.
spec fn Panel.explains_votes(self, votes: [VoteToClear], effect: Size) -> Bool {
  opaque
  matrix = @circuit.matrix
  (every vote, name in matrix.names {
    votes.any(listed => listed.vote == name)
      == (holding.is_behind(@circuit, vote, effect) and matrix.needs[vote] is not none)
  })
    and every later, listed in votes {
      @explains_vote(listed, matrix.number_of(listed.vote))
        and every earlier in 0..later { votes[earlier].vote != listed.vote }
    }
}

spec fn Panel.explains_vote(self, listed: VoteToClear, vote: Size) -> Bool {
  @circuit.matrix.needed_by(vote) is some(needed)
    and @circuit.matrix.names[vote] == listed.vote
    and @are_named(@circuit.counted(vote), listed.members)
    and listed.members.size - listed.must_go_off == needed - 1
}

// Whether a bypass, with the others in force at its time, leaves each vote the members it needs.
spec fn Panel.can_spare(self, bypass: Bypass, at: Moment) -> Bool {
  opaque
  matrix = @circuit.matrix
  every vote, column in matrix.columns {
    if matrix.needs[vote] is some(needed) {
      column.count(link => @is_left_in(bypass, at, vote, link)) >= needed
    }
  }
}

spec fn Panel.is_left_in(self, bypass: Bypass, at: Moment, vote: Size, link: Link) -> Bool {
  not circuit.is_named(@circuit.others_at(at, bypass.name), vote, link)
    and every pair in bypass.intersections {
      not @is_called(Cell { cause: link.cause, effect: vote }, pair)
    }
}

spec fn Panel.is_granted(self, grant: Grant, bypass: Bypass) -> Bool {
  grant.name == bypass.name
    and grant.until == bypass.until
    and grant.cells.size == bypass.intersections.size
    and every index, cell in grant.cells { @is_called(cell, bypass.intersections[index]) }
}

// Whether the bypass of this name is now just as given, in its old place, and no other has changed.
spec fn Panel.has_amended(self, before: [Grant], bypass: Bypass) -> Bool {
  grants = @circuit.bypasses.grants
  grants.size == before.size and every place, grant in before {
    if grant.name == bypass.name {
      @is_granted(grants[place], bypass)
    } else {
      grants[place] == grant
    }
  }
}

spec fn Panel.is_marked(self, pair: (Text, Text)) -> Bool {
  any effect, column in @circuit.matrix.columns {
    any link in column { @is_called(Cell { cause: link.cause, effect }, pair) }
  }
}

spec fn Panel.grants_at(self, time: Moment) -> [Grant] {
  @circuit.bypasses.grants.filter(grant => time < grant.until)
}

spec fn Panel.is_called(self, cell: Cell, pair: (Text, Text)) -> Bool {
  names = @circuit.matrix.names
  cell.cause < names.size
    and cell.effect < names.size
    and (names[cell.cause], names[cell.effect]) == pair
}
