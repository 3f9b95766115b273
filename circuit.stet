// The state of every signal at one instant, and the rules that decide it. It knows signals only by
// their numbers. A *target* is an effect or a vote, as in matrix.stet.

part proofs/circuit

import bitset { BitSet }
import graph

import ./bypasses { Bypasses, Cell, Grant, with_amended }
import ./holding
import ./matrix { Link, Matrix }
import ./seats { Seat }
import ./timeline

pub data Signal {
  is_on: Bool = false,
  is_latched: Bool = false,
  on_since: Moment,  // When it last came on. It means nothing while the signal is off.
  last_dropped: Moment? = none,
}

// A signal that drops and comes back in one instant was never off for any time. So it doesn't
// restart the delays that it feeds, and the order of simultaneous changes can't put off a trip.
fn Signal.switch(edit self, is_on: Bool, now: Moment) {
  if is_on and not @is_on and @last_dropped != now { @on_since = now }
  if @is_on and not is_on { @last_dropped = now }
  @is_on = is_on
}

pub type Circuit {
  pub readonly matrix: Matrix,
  pub readonly now: Moment,
  pub readonly signals: List<Signal>,
  pub readonly bypasses: Bypasses,
}
  claim @signals.size == @matrix.names.size
  claim every grant in @bypasses.grants { @now < grant.until }
  claim every number, signal in @signals {
    if signal.is_latched { signal.is_on and @matrix.is_effect(number) }
  }
  claim leaves_enough(@matrix, @bypasses.grants)
  claim every signal in @signals {
    signal.on_since <= @now and (signal.last_dropped else @now) <= @now
  }
  claim every pub method {
    if (old self).is_settled() { @is_settled() and @latched_with_cause(old @signals) }
  }
  claim every pub method {
    every number, before in old @signals { keeps_time(before, @signals[number], @now) }
  }
  claim every pub method except [reset] {
    every effect, signal in old @signals {
      if signal.is_latched { @signals[effect].is_latched }
    }
  }

pub fn Circuit.new(take matrix: Matrix, now: Moment) -> Circuit {
  claim result.is_settled()

  signals = List.filled(matrix.names.size, Signal { on_since: now })
  Circuit { matrix, now, signals, bypasses: Bypasses.new() }
}

// Whether a link's cause is on and isn't bypassed.
fn Circuit.is_live(self, target: Size, link: Link) -> Bool {
  require link.cause < @signals.size

  @signals[link.cause].is_on and not @bypasses.covers(Cell { cause: link.cause, target })
}

// Whether a link calls for its target. A delay runs even during a bypass, so that the bypass can't
// hold an effect off past its own end.
pub fn Circuit.acts(self, target: Size, link: Link) -> Bool {
  require link.cause < @signals.size
  claim result == @calls_for(target, link, @now)

  @is_live(target, link) and match link.mark {
    :immediate | :latched => true
    :delayed(delay) | :latched_after(delay) => @now - @signals[link.cause].on_since >= delay
    :blocks_reset => false
  }
}

pub fn Circuit.effects_on(self) -> List<Size> {
  claim every effect in result { effect < @signals.size }
  claim every number, signal in @signals {
    result.has(number) == (@matrix.is_effect(number) and signal.is_on)
  }

  var effects = List<Size>()
  for target in @matrix.input_count..@signals.size {
    if @signals[target].is_on and not @matrix.is_vote(target) { effects.push(target) }
  }

  effects
}

// The members that count in a vote, as it declares them.
pub fn Circuit.counting(self, vote: Size) -> List<Size> {
  require vote < @signals.size
  claim result == @counted(vote)
  claim if @matrix.needs[vote] is not none {
    every member: Size {
      result.has(member) == @is_called_by(vote, member, @matrix.columns[vote])
    }
  }

  @matrix.columns[vote].filter(link => @is_live(vote, link)).map(link => link.cause)
}

// The same members, by their places in the vote's column.
pub fn Circuit.counting_places(self, vote: Size) -> BitSet {
  require vote < @signals.size
  claim every place: Size { result.has(place) == @counts(Seat { vote, place }) }

  var places = BitSet.new()
  for place, link in @matrix.columns[vote] {
    if @is_live(vote, link) { places.add(place) }
  }

  places
}

// The members that are bypassed in a vote, whether or not they're on.
pub fn Circuit.bypassed(self, vote: Size) -> List<Size> {
  require vote < @signals.size
  claim result == @left_out(vote)

  @matrix.columns[vote]
    .filter(link => @bypasses.covers(Cell { cause: link.cause, target: vote }))
    .map(link => link.cause)
}

// The causes that have to clear before an effect can go off. A latch waits for all that are live,
// even one whose delay is still running. A vote has none, since no one member has to clear.
pub fn Circuit.blockers(self, target: Size) -> List<Size> {
  require target < @signals.size
  claim every cause: Size { result.has(cause) == holding.blocks(self, cause, target) }

  if @matrix.is_vote(target) { return [] }
  is_latched = @signals[target].is_latched
  @matrix.columns[target]
    .filter(link => if is_latched { @is_live(target, link) } else { @acts(target, link) })
    .map(link => link.cause)
}

// An effect's blockers, their blockers and so on, each after any that block it.
pub fn Circuit.all_blockers(self, effect: Size) -> List<Size> {
  require effect < @signals.size
  claim every signal: Size {
    result.has(signal) == holding.is_behind(self, signal, effect)
  }

  claim every later in 0..result.size {
    every earlier in 0..later { result[earlier] < result[later] }
  }

  found = graph.reachable(@blockers(effect), signal => @blockers(signal)).keys()
  prove every signal in found { signal < @signals.size }
  prove every signal in found {
    every cause in @blockers(signal) { found.has(cause) }
  }

  prove every signal in found {
    every cause: Size {
      if holding.blocks(self, cause, signal) { found.has(cause) }
    }
  } by {
    prove @blockers(signal).has(cause)
  }

  proof holding.search_finds_all(self, found, effect)
  prove every at, signal in found { holding.is_behind(self, signal, effect) } by {
    holding.search_finds_no_more(self, found, effect, at)
  }

  found.sorted()
}

// The next time at which a bypass or a delay runs out.
pub fn Circuit.next_deadline(self) -> Moment? {
  claim @is_next_deadline(result)
  claim if result is some(due) { due > @now }
  claim every grant in @bypasses.grants { result is some(due) and due <= grant.until }
  claim every column in @matrix.columns {
    every link in column {
      if @delay_end(link) is some(end) { result is some(due) and due <= end }
    }
  }

  var earliest = @bypasses.grants.map(grant => grant.until).min()
  for column in @matrix.columns {
    for link in column {
      due = @delay_end(link) else continue
      earliest = min(due, earliest else due)
    }
  }

  earliest
}

// When an intersection's delay runs out, if it's running.
fn Circuit.delay_end(self, link: Link) -> Moment? {
  require link.cause < @signals.size

  :delayed(delay) | :latched_after(delay) = link.mark else return none
  cause = @signals[link.cause]
  if not cause.is_on or @now - cause.on_since >= delay { return none }

  // `+` would stop at the last Moment, and cut short a delay that ends beyond it.
  Moment.checked_from_micros(cause.on_since.micros() + delay.micros())
}

// Moves the clock to a later time, or to the next deadline if that comes first. Says whether
// anything fell due.
pub fn Circuit.step_toward(edit self, to: Moment) -> Bool {
  require to > @now
  claim old @now < @now <= to
  claim if not result { @signals == old @signals }

  claim if (old self).is_settled() { timeline.is_one_step(old self, self) } by {
    timeline.one_step_waits(old self, self)
  }

  // No target should have changed at any instant that was skipped.
  claim every time: Moment {
    if (old self).is_settled() and old @now <= time < @now {
      every target in @matrix.input_count..@signals.size { (old self).is_right(target, time) }
    }
  }

  // Every bypass lasts until its end, and no longer.
  claim @bypasses.grants == (old @bypasses.grants).filter(grant => @now < grant.until)

  if @next_deadline() is some(due) and due <= to {
    @now = due
    @bypasses.expire(due)
    proof fewer_bypasses_leave_more(@matrix, @bypasses.grants, old @bypasses.grants)
    @settle(from: @matrix.input_count)
    true
  } else {
    @now = to
    false
  }
}

pub fn Circuit.set(edit self, input: Size, is_on: Bool) {
  require input < @matrix.input_count
  claim every other in 0..@matrix.input_count {
    @signals[other].is_on == if other == input { is_on } else { (old @signals)[other].is_on }
  }

  @signals[input].switch(is_on, @now)
  @settle(from: @matrix.input_count)
}

// A vote that a bypass would leave with too few members, given the others in force at its time. One
// of the same name is left out, since this would take its place.
pub fn Circuit.vote_left_short(self, grant: Grant, at: Moment) -> Size? {
  proved require every cell in grant.cells { cell.target < @signals.size }
  claim (result is none) == leaves_enough(@matrix, @others_at(at, grant.name) + [grant])
  claim if result is some(vote) { vote < @signals.size }

  spec others = @others_at(at, grant.name)
  spec grants = others + [grant]
  proof fewer_bypasses_leave_more(@matrix, others, @bypasses.grants)
  votes = Set.of(grant.cells.map(cell => cell.target).filter(target => @matrix.is_vote(target)))
  prove every vote in 0..@signals.size {
    if not votes.has(vote) { leaves_enough_in(@matrix, grants, vote) }
  } by {
    prove leaves_enough_in(@matrix, others, vote)
    if @matrix.needs[vote] is not none {
      prove every link in @matrix.columns[vote] {
        is_bypassed(grants, vote, link) == is_bypassed(others, vote, link)
      }
    }
  }

  if votes.is_empty() { return none }

  planned = @bypasses.cover_with(grant, at)
  for vote in votes {
    invariant every done in votes {
      if not _rest.has(done) { leaves_enough_in(@matrix, grants, done) }
    }

    members = @matrix.columns[vote]
    left = members.count(link => not planned.has(Cell { cause: link.cause, target: vote }))
    prove every link in members {
      planned.has(Cell { cause: link.cause, target: vote }) == is_bypassed(grants, vote, link)
    }

    prove left == members.count(link => not is_bypassed(grants, vote, link))
    if left < @matrix.needed(vote) { return vote }
  }

  none
}

pub fn Circuit.bypass(edit self, take grant: Grant) {
  require grant.until > @now
  proved require leaves_enough(@matrix, @bypasses.grants + [grant])
  claim @bypasses.grants == old @bypasses.grants + [old grant]

  @bypasses.add(grant)
  @settle(from: @matrix.input_count)
}

// The signals are only worked out once the new list is in place, so nothing trips in between.
pub fn Circuit.amend_bypass(edit self, grant: Grant) {
  require grant.until > @now
  proved require leaves_enough(@matrix, with_amended(@bypasses.grants, grant))
  claim @bypasses.grants == with_amended(old @bypasses.grants, grant)

  @bypasses.amend(grant)
  @settle(from: @matrix.input_count)
}

pub fn Circuit.end_bypass(edit self, name: Str) {
  claim @bypasses.grants == (old @bypasses.grants).filter(grant => grant.name != name)

  @bypasses.cancel(name)
  proof fewer_bypasses_leave_more(@matrix, @bypasses.grants, old @bypasses.grants)
  @settle(from: @matrix.input_count)
}

// Releases an effect's latch if nothing blocks it, and says whether it did.
pub fn Circuit.reset(edit self, effect: Size) -> Bool {
  require @matrix.input_count <= effect < @signals.size
  claim result == (old @signals[effect].is_latched and (old self).is_clear(effect))
  claim if not result { identical(self, old self) }
  claim if result { not @signals[effect].is_on and @is_clear(effect) }
  claim every other, signal in old @signals {
    if other != effect and signal.is_latched { @signals[other].is_latched }
  }

  if not @signals[effect].is_latched or not @blockers(effect).is_empty() { return false }
  @signals[effect].is_latched = false
  @settle(from: effect)
  true
}

// Works out the signals from a given one on. One pass is enough, since each comes after its causes.
fn Circuit.settle(edit self, from: Size) {
  require @matrix.input_count <= from <= @signals.size
  claim every earlier in 0..from { @signals[earlier] == (old @signals)[earlier] }
  claim @latched_with_cause(old @signals)
  claim every number, before in old @signals { keeps_time(before, @signals[number], @now) }
  claim identical(self, Circuit { ..old self, signals: @signals })
  claim every target in from..@signals.size { @is_right(target, @now) }

  claim every target, signal in old @signals {
    if signal.is_latched { @signals[target].is_latched }
  }

  for target in from..@signals.size {
    // A target that has been worked out stays right.
    invariant every done in from..target { @is_right(done, @now) }

    // A latched effect stays on whatever its causes do.
    if @signals[target].is_latched { continue }

    var callers = 0, is_latched = false
    for seen, link in @matrix.columns[target] {
      invariant callers
        == @matrix.columns[target][..seen].count(each => @calls_for(target, each, @now))

      if not @acts(target, link) { continue }
      callers += 1
      if link.mark is :latched | :latched_after(_) { is_latched = true }
    }

    is_driven = callers >= @matrix.needed(target)
    spec before = self
    @signals[target].is_latched = is_latched
    @signals[target].switch(is_driven or is_latched, @now)

    // No target so far has this one as a cause.
    prove every done in from..=target {
      every link in @matrix.columns[done] {
        @calls_for(done, link, @now) == before.calls_for(done, link, @now)
      }
    }

    prove every done in from..target { @is_right(done, @now) } by {
      same_calls_drive_alike(before, self, done, @now, @now)
    }

    prove is_driven == before.is_driven(target, @now)
    proof same_calls_drive_alike(before, self, target, @now, @now)
    prove @is_right(target, @now)
  }
}

// The claims are written in these terms, which are never compiled and share nothing with the code.

// Whether a cause is on, with no bypass that names its intersection and is still running.
pub spec fn Circuit.is_unbypassed(self, target: Size, link: Link, time: Moment) -> Bool {
  link.cause < @signals.size and @signals[link.cause].is_on and every grant in @bypasses.grants {
    time >= grant.until or not grant.cells.has(Cell { cause: link.cause, target })
  }
}

pub spec fn Circuit.calls_for(self, target: Size, link: Link, time: Moment) -> Bool {
  @is_unbypassed(target, link, time) and match link.mark {
    :immediate | :latched => true
    :delayed(delay) | :latched_after(delay) =>
      time.micros() >= @signals[link.cause].on_since.micros() + delay.micros()
    :blocks_reset => false
  }
}

// Whether a cause calls for a target by one of these links, which are from the target's column.
pub spec fn Circuit.is_called_by(self, target: Size, cause: Size, links: [Link]) -> Bool {
  any link in links { link.cause == cause and @calls_for(target, link, @now) }
}

pub spec fn Circuit.sets_latch(self, effect: Size, link: Link, time: Moment) -> Bool {
  link.mark is :latched | :latched_after(_) and @calls_for(effect, link, time)
}

pub spec fn Circuit.is_latched_by(self, effect: Size, cause: Size, links: [Link]) -> Bool {
  any link in links { link.cause == cause and @sets_latch(effect, link, @now) }
}

// Whether a member counts in a vote that calls for an effect.
pub spec fn Circuit.is_voted_by(self, effect: Size, member: Seat, links: [Link]) -> Bool {
  @matrix.needed_by(member.vote) is not none
    and @is_called_by(effect, member.vote, links)
    and @counts(member)
}

pub spec fn Circuit.counts(self, member: Seat) -> Bool {
  @matrix.columns.get(member.vote)?.get(member.place) is some(link)
    and @is_unbypassed(member.vote, link, @now)
}

// An effect needs a cause that calls for it, and a vote needs its number of members.
pub spec fn Circuit.is_driven(self, target: Size, time: Moment) -> Bool {
  column = @matrix.columns[target]
  match @matrix.needs[target] {
    none => any link in column { @calls_for(target, link, time) }
    some(needed) => column.count(link => @calls_for(target, link, time)) >= needed
  }
}

// A vote's members that are on and unbypassed.
pub spec fn Circuit.counted(self, vote: Size) -> [Size] {
  @matrix.columns[vote].filter(link => @is_unbypassed(vote, link, @now)).map(link => link.cause)
}

pub spec fn Circuit.left_out(self, vote: Size) -> [Size] {
  @matrix.columns[vote]
    .filter(link => is_bypassed(@bypasses.grants, vote, link))
    .map(link => link.cause)
}

// The bypasses that will still be in force at some time, apart from any of this name.
pub spec fn Circuit.others_at(self, time: Moment, name: Str) -> [Grant] {
  @bypasses.grants.filter(grant => time < grant.until).filter(grant => grant.name != name)
}

pub spec fn is_bypassed(grants: [Grant], target: Size, link: Link) -> Bool {
  any grant in grants { grant.cells.has(Cell { cause: link.cause, target }) }
}

// Whether some bypasses leave every vote as many members as it needs.
pub spec fn leaves_enough(matrix: Matrix, grants: [Grant]) -> Bool {
  every vote in 0..matrix.names.size { leaves_enough_in(matrix, grants, vote) }
}

pub spec fn leaves_enough_in(matrix: Matrix, grants: [Grant], vote: Size) -> Bool {
  if matrix.needed_by(vote) is some(needed) {
    matrix.columns[vote].count(link => not is_bypassed(grants, vote, link)) >= needed
  }
}

// A target is on just when it's latched or driven, and no latch has been missed.
pub spec fn Circuit.is_right(self, target: Size, time: Moment) -> Bool {
  signal = @signals[target]
  column = @matrix.columns[target]
  signal.is_on == (signal.is_latched or @is_driven(target, time)) and every link in column {
    if link.mark is :latched | :latched_after(_) and @calls_for(target, link, time) {
      signal.is_latched
    }
  }
}

pub spec fn Circuit.is_settled(self) -> Bool {
  every target in @matrix.input_count..@signals.size { @is_right(target, @now) }
}

// A signal's delays count from when it comes on, and only a break that takes time restarts them.
pub spec fn keeps_time(before: Signal, after: Signal, now: Moment) -> Bool {
  restarts = after.is_on and not before.is_on and before.last_dropped != now
  drops = before.is_on and not after.is_on
  after.on_since == (if restarts { now } else { before.on_since })
    and after.last_dropped == (if drops { some(now) } else { before.last_dropped })
}

// Whether a bypass ends at this time, or a delay runs out if its cause stays on.
pub spec fn Circuit.is_deadline(self, time: Moment) -> Bool {
  time > @now
    and (@bypasses.grants.any(grant => grant.until == time) or any column in @matrix.columns {
      any link in column {
        link.mark is :delayed(delay) | :latched_after(delay)
          and @signals[link.cause].is_on
          and time.micros() == @signals[link.cause].on_since.micros() + delay.micros()
      }
    })
}

pub spec fn Circuit.is_next_deadline(self, answer: Moment?) -> Bool {
  (if answer is some(due) { @is_deadline(due) }) and every time: Moment {
    if @is_deadline(time) { answer is some(due) and due <= time }
  }
}

pub spec fn Circuit.is_clear(self, effect: Size) -> Bool {
  every link in @matrix.columns[effect] { not @is_unbypassed(effect, link, @now) }
}

// No latch is lost but the one that's released, none is set without a cause, and every delay keeps
// its count.
pub spec fn Circuit.follows(self, earlier: Circuit, released: Size?) -> Bool {
  identical(@matrix, earlier.matrix)
    and @latched_with_cause(earlier.signals)
    and every number, before in earlier.signals {
      keeps_time(before, @signals[number], @now)
        and if before.is_latched and number != released { @signals[number].is_latched }
    }
}

// Each latch that's new has a latched intersection that calls for it.
pub spec fn Circuit.latched_with_cause(self, before: [Signal]) -> Bool {
  before.size == @signals.size and every effect, signal in @signals {
    if signal.is_latched and not before[effect].is_latched {
      any link in @matrix.columns[effect] {
        link.mark is :latched | :latched_after(_) and @calls_for(effect, link, @now)
      }
    }
  }
}
