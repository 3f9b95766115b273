// Evaluates a matrix of causes against protective effects.
//
// A Panel has no clock of its own. Each call that changes it says when it happens, and the panel
// first works through all that falls due up to and including that time. Its answers describe the
// time of the latest call. A call that fails changes nothing.
//
// This file has the types and the calls. The parts in panel/ check a bypass, put answers into
// names, and define the terms of the claims.

pub module

// The claims are about calls that return, and a panic would leave a plant with no answer.
must only panic explicitly

part panel/answers, panel/granting, panel/terms
part proofs/interlock, proofs/rules, proofs/rule_helpers

import ./bypasses { Cell, Grant, with_amended }
import ./circuit { Circuit }
import ./holding
import ./journal { Entry, Journal }
import ./matrix { Link, Matrix }
import ./seats { Seat }
import ./timeline

pub type Mark = matrix.Mark
pub type Intersection = matrix.Intersection
pub type Vote = matrix.Vote
pub type MatrixError = matrix.MatrixError

pub type PanelError =
  | out_of_order(Moment)  // The panel has already reached this later time.
  | unknown_input(Text)
  | unknown_effect(Text)
  | unknown_vote(Text)
  | unmarked(Text, Text)      // The matrix has no intersection of this cause and this effect.
  | not_a_member(Text, Text)  // This name isn't a member of this vote.
  | too_few_members(Text)     // A bypass would leave this vote fewer members than it needs.
  | empty_bypass(Text)
  | bypass_already_over(Text)
  | bypass_name_in_use(Text)
  | unknown_bypass(Text)

pub PanelError is Shown {
  fn text(self) -> Text {
    match self {
      :out_of_order(now) => "time can't go back, and the panel has reached {now}"
      :unknown_input(name) => "{name} isn't a declared input"
      :unknown_effect(name) => "{name} isn't a declared effect"
      :unknown_vote(name) => "{name} isn't a declared vote"
      :unmarked(cause, effect) => "{cause} isn't marked against {effect}"
      :not_a_member(name, vote) => "{name} isn't a member of {vote}"
      :too_few_members(vote) => "the bypass would leave {vote} fewer members than it needs"
      :empty_bypass(name) => "the bypass {name} names no intersection"
      :bypass_already_over(name) => "the bypass {name} has to end after it starts"
      :bypass_name_in_use(name) => "a bypass called {name} is already in force"
      :unknown_bypass(name) => "no bypass called {name} is in force"
    }
  }
}

pub data Bypass {
  name: Text,  // Any name that no other bypass in force has, such as a permit's number.
  intersections: List<(Text, Text)>,  // Each is a cause and an effect, or a member and its vote.
  until: Moment,  // The first instant that it no longer covers.
}

// How a vote stands. Its members are always listed in the order in which it declares them.
pub data Standing {
  is_on: Bool,
  needed: Int,
  counting: List<Text>,  // The members that are on, and aren't bypassed in this vote.
  bypassed: List<Text>,  // Those that are bypassed in it, whether or not they're on.
}

// Why an effect is on, and what it would take to release it.
pub data Hold {
  effect: Text,
  is_latched: Bool,  // If it isn't, it goes off by itself once its blockers clear.
  blockers: List<Text>,  // Its own causes that have to clear, which may be effects or votes.
  inputs_to_clear: List<Text>,  // The inputs that are behind those, through any chain of effects.
  resets_first: List<Text>,  // The latched effects in those chains, in an order that works.
  votes_to_clear: List<VoteToClear> = [],  // The votes at which those chains stop.
}

// A vote that holds an effect. It's clear once enough of these members are off, whichever they are.
pub data VoteToClear { vote: Text, members: List<Text>, must_go_off: Int }

pub type ResetResult = released | not_latched | blocked(Hold)

// One unbroken time for which an effect was on.
pub data Episode {
  effect: Text,
  started: Moment,
  ended: Moment?,  // None while it lasts.
  first_causes: List<Text>,  // All that reached the effect at the instant when it started.
  first_votes: List<FirstVote> = [],  // The votes among those.
  latched: Moment? = none,  // When the effect latched, if it has in this episode.
  latched_by: List<Text> = [],  // All that are marked to latch, and reached it at that instant.
}

// A vote that came first, with each member that counted while it called for the effect in the
// episode's first instant.
pub data FirstVote { vote: Text, members: List<Text> }

pub type Panel { circuit: Circuit, journal: Journal }
  claim @circuit.is_settled() and @journal.is_current(@circuit)
  claim @journal.is_up_to(@circuit.now) and @journal.makes_sense()
  claim @journal.knows_latches(@circuit)
  claim every grant in @circuit.bypasses.grants {
    every cell in grant.cells { cell.cause < cell.target < @circuit.signals.size }
  }
  claim every pub method {
    if fails { identical(self, old self) }
  }
  claim every pub method { identical(@circuit.matrix, old @circuit.matrix) }
  claim every pub method except [bypass, amend_bypass, end_bypass] {
    @circuit.bypasses.grants == (old self).grants_at(@now())
  }
  claim every pub method except [set] {
    every input in 0..@circuit.matrix.input_count {
      @circuit.signals[input].is_on == (old @circuit.signals)[input].is_on
    }
  }
  // A call first lets time pass, exactly as `advance` does, and only then makes its change.
  claim every pub method except [advance, reset, take_ended_episodes] {
    if succeeds { @follows((old self).advanced(@now()), released: none) }
  }
  claim every pub method except [reset] {
    every effect, signal in old @circuit.signals {
      if signal.is_latched { @circuit.signals[effect].is_latched }
    }
  }

// Makes a panel whose inputs are all clear. `inputs` are the causes that come from outside.
pub fn Panel.new(
  inputs: [Text],
  effects: [Text],
  intersections: [Intersection],
  start: Moment,
  votes: [Vote] = [],
) -> Panel fails MatrixError {
  claim if succeeds {
    result.circuit.matrix.is_made_of(inputs, effects, intersections, votes)
      and result.now() == start
      and result.circuit.bypasses.grants.is_empty()
      and result.circuit.signals.all(signal => not signal.is_on and not signal.is_latched)
      and result.journal.entries.all(entries => entries.is_empty())
  }

  // No signal has a past, so even a cause that comes on at the start waits out its whole delay.
  claim if succeeds {
    result.circuit.signals.all(signal => signal.last_dropped is none)
  }

  checked = Matrix.new(inputs, effects, intersections, votes)
  Panel { journal: Journal.new(checked.names.size), circuit: Circuit.new(checked, start) }
}

// Lets time pass.
pub fn Panel.advance(edit self, to: Moment) fails PanelError {
  claim fails == (to < old @now())
  claim (fails :out_of_order(_)) == (to < old @now())
  claim if succeeds { @now() == to }
  claim @has_waited(old self)
  claim if to == old @now() { identical(self, old self) }
  claim terminates

  @check_time(to)
  while @circuit.now < to {
    invariant @has_waited(old self)
    decreases to.micros() - @circuit.now.micros()

    spec before = self
    if @circuit.step_toward(to) {
      @journal.observe(@circuit)
      proof journal.observing_one_step(before.journal, @journal, before.circuit, @circuit)
    }

    proof waits_join(old self, before, self)
  }
}

// Turns an input on, or clears it. Repeating its present state doesn't restart a delay.
pub fn Panel.set(edit self, at: Moment, input: Str, is_on: Bool) fails PanelError {
  claim fails == (at < old @now() or (old @circuit.matrix).find_input(input) is none)
  claim (fails :out_of_order(_)) == (at < old @now())
  claim if succeeds {
    @now() == at
      and @circuit.matrix.find(input) is some(number)
      and @circuit.signals[number].is_on == is_on
  }

  claim every other in 0..@circuit.matrix.input_count {
    if @circuit.matrix.names[other] != input {
      @circuit.signals[other].is_on == (old @circuit.signals)[other].is_on
    }
  }

  @check_time(at)
  number = @find_input(input)
  @advance(at)
  @circuit.set(number, is_on)
  @journal.observe(@circuit)
}

// Makes the panel ignore some intersections for a time. It releases no latch, but a bypassed cause
// doesn't block a reset. Bypasses may overlap. To extend one, use `amend_bypass`.
// A member that's bypassed in a vote doesn't count there, and the number needed stays the same.
pub fn Panel.bypass(edit self, at: Moment, bypass: Bypass) fails PanelError {
  claim succeeds
    == (old @now() <= at < bypass.until
      and not bypass.intersections.is_empty()
      and not (old self).grants_at(at).any(grant => grant.name == bypass.name)
      and (every pair in bypass.intersections { (old self).is_marked(pair) })
      and (old self).can_spare(bypass, at))
  claim (fails :out_of_order(_)) == (at < old @now())
  claim if succeeds { @now() == at }
  claim if succeeds {
    @circuit.bypasses.grants.last() is some(grant)
      and @circuit.bypasses.grants == (old self).grants_at(at) + [grant]
      and @is_granted(grant, bypass)
  }

  @check_time(at)
  check_extent(bypass, at)
  if @has_bypass(bypass.name, at) { fail :bypass_name_in_use(bypass.name) }
  grant = @grant_for(bypass, at)
  prove @circuit.others_at(at, grant.name) == @grants_at(at)
  @advance(at)
  @circuit.bypass(grant)
  @journal.observe(@circuit)
}

// Gives the bypass in force that has this name a whole new list and a new end, earlier or later.
// It's one change, so what's in both lists stays covered without a break. It releases no latch.
pub fn Panel.amend_bypass(edit self, at: Moment, bypass: Bypass) fails PanelError {
  spec is_in_force = (old self).grants_at(at).any(grant => grant.name == bypass.name)

  claim succeeds
    == (old @now() <= at < bypass.until
      and is_in_force
      and not bypass.intersections.is_empty()
      and (every pair in bypass.intersections { (old self).is_marked(pair) })
      and (old self).can_spare(bypass, at))
  claim (fails :out_of_order(_)) == (at < old @now())
  claim (fails :unknown_bypass(_)) == (at >= old @now() and not is_in_force)
  claim if succeeds { @now() == at }
  claim if succeeds { @has_amended((old self).grants_at(at), bypass) }

  @check_time(at)
  if not @has_bypass(bypass.name, at) { fail :unknown_bypass(bypass.name) }
  check_extent(bypass, at)
  grant = @grant_for(bypass, at)
  spec others = @circuit.others_at(at, grant.name)
  @advance(at)
  proof circuit.fewer_bypasses_leave_more(
    @circuit.matrix,
    with_amended(@circuit.bypasses.grants, grant),
    others + [grant],
  )
  @circuit.amend_bypass(grant)
  @journal.observe(@circuit)
}

// Ends a bypass early.
pub fn Panel.end_bypass(edit self, at: Moment, name: Str) fails PanelError {
  claim succeeds == (at >= old @now() and (old self).grants_at(at).any(grant => grant.name == name))
  claim (fails :out_of_order(_)) == (at < old @now())
  claim if succeeds { @now() == at }
  claim if succeeds {
    @circuit.bypasses.grants == (old self).grants_at(at).filter(grant => grant.name != name)
  }

  @check_time(at)
  if not @has_bypass(name, at) { fail :unknown_bypass(name) }
  @advance(at)
  @circuit.end_bypass(name)
  @journal.observe(@circuit)
}

// Releases a latched effect, if all of its unbypassed causes are clear. A request that's blocked
// isn't remembered, so nothing restarts by surprise when the causes clear later.
pub fn Panel.reset(edit self, at: Moment, effect: Str) -> ResetResult fails PanelError {
  claim fails == (at < old @now() or (old @circuit.matrix).find_effect(effect) is none)
  claim (fails :out_of_order(_)) == (at < old @now())
  claim if succeeds and @circuit.matrix.find(effect) is some(number) {
    @now() == at and match result {
      :released => @circuit.is_clear(number) and not @circuit.signals[number].is_on
      :blocked(_) => @circuit.signals[number].is_latched and not @circuit.is_clear(number)
      :not_latched => not @circuit.signals[number].is_latched
    }
  }

  // It's judged by the state at the time of the request, and changes that only if it's granted.
  claim if succeeds and @circuit.matrix.find(effect) is some(number) {
    before = (old self).advanced(at)
    is_latched = before.circuit.signals[number].is_latched
    match result {
      :released =>
        is_latched and before.circuit.is_clear(number) and @follows(before, released: number)
      :blocked(hold) => is_latched
        and not before.circuit.is_clear(number)
        and identical(self, before)
        and @explains(hold, number)
      :not_latched => not is_latched and identical(self, before)
    }
  }

  // No other latch is ever released.
  claim every number, signal in old @circuit.signals {
    if signal.is_latched and not @circuit.signals[number].is_latched {
      succeeds and result is :released and @circuit.matrix.find(effect) == number
    }
  }

  @check_time(at)
  number = @find_effect(effect)
  @advance(at)
  if @circuit.reset(number) {
    @journal.observe(@circuit)
    @journal.note_reset(number)
    return :released
  }

  if @circuit.signals[number].is_latched { :blocked(@describe_hold(number)) } else { :not_latched }
}

// The time that the panel has reached.
pub fn Panel.now(self) -> Moment { @circuit.now }

// When to call `advance` next, if nothing else happens first. No answer changes before then.
pub fn Panel.next_deadline(self) -> Moment? {
  claim @circuit.is_next_deadline(result)

  @circuit.next_deadline()
}

pub fn Panel.is_in_force(self, effect: Str) -> Bool fails PanelError {
  claim fails == (@circuit.matrix.find_effect(effect) is none)
  claim if succeeds { result == @is_effect_on(effect) }

  @circuit.signals[@find_effect(effect)].is_on
}

// The effects that are on, each after any that cause it.
pub fn Panel.in_force(self) -> List<Text> {
  claim every name: Text { result.has(name) == @is_effect_on(name) }

  @names(@circuit.effects_on())
}

pub fn Panel.standing(self, vote: Str) -> Standing fails PanelError {
  spec matrix = @circuit.matrix
  spec asked = matrix.number_of(vote)

  claim fails == (matrix.needed_by(asked) is none)
  claim if succeeds {
    result.is_on == @circuit.signals[asked].is_on
      and matrix.needed_by(asked) == result.needed
      and @are_named(@circuit.counted(asked), result.counting)
      and @are_named(@circuit.left_out(asked), result.bypassed)
  }

  claim if succeeds { result.is_on == (result.counting.size >= result.needed) }
  claim if succeeds {
    matrix.columns[asked].size - result.bypassed.size >= result.needed
  }

  // No bypasses of its members can hide a fault that all of them report.
  claim if succeeds and matrix.columns[asked].all(link => @circuit.signals[link.cause].is_on) {
    result.is_on
  }

  number = @circuit.matrix.find_vote(vote) else fail :unknown_vote(vote)
  proof circuit.tally(@circuit, number)
  Standing {
    is_on: @circuit.signals[number].is_on,
    needed: @circuit.matrix.needed(number),
    counting: @names(@circuit.counting(number)),
    bypassed: @names(@circuit.bypassed(number)),
  }
}

// What holds an effect on, or none if it's off.
pub fn Panel.hold(self, effect: Str) -> Hold? fails PanelError {
  claim fails == (@circuit.matrix.find_effect(effect) is none)
  claim if succeeds { (result is not none) == @is_effect_on(effect) }
  claim if succeeds and result is some(hold) { @explains(hold, @circuit.matrix.number_of(effect)) }

  number = @find_effect(effect)
  if @circuit.signals[number].is_on { @describe_hold(number) } else { none }
}

// What holds each effect that's on, in the order of `in_force`.
pub fn Panel.holds(self) -> List<Hold> {
  claim result.map(hold => hold.effect) == @in_force()
  claim every hold in result { @explains(hold, @circuit.matrix.number_of(hold.effect)) }

  @circuit.effects_on().map(effect => @describe_hold(effect))
}

// The bypasses that are in force, oldest first.
pub fn Panel.bypasses(self) -> List<Bypass> {
  claim result.size == @circuit.bypasses.grants.size
  claim every index, grant in @circuit.bypasses.grants { @is_granted(grant, result[index]) }

  names = @circuit.matrix.names
  @circuit.bypasses.grants.map(grant => Bypass {
    name: grant.name,
    intersections: grant.cells.map(cell => (names[cell.cause], names[cell.target])),
    until: grant.until,
  })
}

// Every episode, in the order in which they started.
pub fn Panel.episodes(self) -> List<Episode> {
  claim result.size == @journal.entries.sum(entries => entries.size)
  claim every index in 1..result.size { result[index - 1].started <= result[index].started }
  claim every episode in result { @is_recorded(episode) }
  claim every effect, entries in @journal.entries {
    every entry in entries {
      any episode in result { @tells_of(episode, effect, entry) }
    }
  }

  @describe_episodes(@journal.keys().sorted())
}

// An effect's present episode, or else the last one that the panel has kept.
pub fn Panel.latest_episode(self, effect: Str) -> Episode? fails PanelError {
  claim fails == (@circuit.matrix.find_effect(effect) is none)
  claim if succeeds and @circuit.matrix.find(effect) is some(number) {
    match @journal.entries[number].last() {
      some(entry) => result is some(episode) and @tells_of(episode, number, entry)
      none => result is none
    }
  }

  // Whoever resets an effect can learn when it latched, and from what.
  claim if succeeds and @circuit.matrix.find(effect) is some(number) {
    if @circuit.signals[number].is_latched {
      result is some(episode)
        and episode.latched is some(time)
        and episode.started <= time <= @now()
        and not episode.latched_by.is_empty()
    }
  }

  @describe_episode(try @journal.latest_key(@find_effect(effect)))
}

// Removes and returns the episodes that ended before the present instant. A program that runs for
// long should call this now and then, since the panel otherwise keeps them all.
pub fn Panel.take_ended_episodes(edit self) -> List<Episode> {
  claim identical(@circuit, old @circuit) and @journal.has_dropped_finished(old @journal, @now())
  claim result
      == (old self).episodes().filter(episode => episode.ended is some(end) and end < @now()) by {
    picking_before_describing(old self, (old self).journal.keys().sorted())
  }

  // An episode can have thousands of members, so only those that are handed over are described.
  ended = @describe_episodes(@journal.finished_keys(@now()))
  @journal.drop_finished(@now())
  ended
}

// This comes before any other check, since the panel no longer knows how things stood back then.
fn Panel.check_time(self, at: Moment) {
  if at < @now() { fail PanelError.out_of_order(@now()) }
}

fn Panel.find_input(self, name: Str) -> Size {
  @circuit.matrix.find_input(name) else fail PanelError.unknown_input(name)
}

fn Panel.find_effect(self, name: Str) -> Size {
  @circuit.matrix.find_effect(name) else fail PanelError.unknown_effect(name)
}
