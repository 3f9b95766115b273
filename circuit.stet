// The state of every signal at one instant, and the rules that decide it. It knows signals only by
// their numbers.

import graph

import ./bypasses { Bypasses, Cell, Grant }
import ./matrix { Link, Matrix }

pub data Signal {
  is_on: Bool = false,
  is_latched: Bool = false,
  on_since: Moment,  // When it last came on. It means nothing while the signal is off.
  last_dropped: Moment? = none,
}

// A signal that drops and comes back in one instant was never off for any time. So it doesn't
// restart the delays that it feeds, and the order of simultaneous changes can't put off a trip.
fn Signal.switch(edit self, is_on: Bool, now: Moment) {
  if is_on and not @is_on and @last_dropped != now { @on_since = now }
  if @is_on and not is_on { @last_dropped = now }
  @is_on = is_on
}

pub type Circuit {
  pub readonly matrix: Matrix,
  pub readonly now: Moment,
  pub readonly signals: List<Signal>,
  pub readonly bypasses: Bypasses,
}

pub fn Circuit.new(take matrix: Matrix, now: Moment) -> Circuit {
  signals = List.filled(matrix.names.size, Signal { on_since: now })
  Circuit { matrix, now, signals, bypasses: Bypasses.new() }
}

// Whether an intersection's cause is on and isn't bypassed.
fn Circuit.is_live(self, effect: Size, link: Link) -> Bool {
  @signals[link.cause].is_on and not @bypasses.covers(Cell { cause: link.cause, effect })
}

// Whether an intersection is driving its effect. A delay runs even during a bypass, so that the
// bypass can't hold the effect off past its own end.
pub fn Circuit.acts(self, effect: Size, link: Link) -> Bool {
  @is_live(effect, link) and match link.mark {
    :immediate | :latched => true
    :delayed(delay) => @now - @signals[link.cause].on_since >= delay
    :blocks_reset => false
  }
}

pub fn Circuit.effects_on(self) -> List<Size> {
  var effects = List<Size>()
  for effect in @matrix.input_count..@signals.size {
    if @signals[effect].is_on { effects.push(effect) }
  }

  effects
}

// The causes that have to clear before an effect can go off. A latch waits for all that are live,
// even one whose delay is still running.
pub fn Circuit.blockers(self, effect: Size) -> List<Size> {
  is_latched = @signals[effect].is_latched
  @matrix.columns[effect]
    .filter(link => if is_latched { @is_live(effect, link) } else { @acts(effect, link) })
    .map(link => link.cause)
}

// An effect's blockers, their blockers and so on, each after any that block it.
pub fn Circuit.all_blockers(self, effect: Size) -> List<Size> {
  graph.reachable(@blockers(effect), signal => @blockers(signal)).keys().sorted()
}

// The next time at which a bypass or a delay runs out.
pub fn Circuit.next_deadline(self) -> Moment? {
  var earliest = @bypasses.grants.map(grant => grant.until).min()
  for column in @matrix.columns {
    for link in column {
      due = @delay_end(link) else continue
      earliest = min(due, earliest else due)
    }
  }

  earliest
}

// When an intersection's delay runs out, if it's running.
fn Circuit.delay_end(self, link: Link) -> Moment? {
  :delayed(delay) = link.mark else return none
  cause = @signals[link.cause]
  if not cause.is_on or @now - cause.on_since >= delay { return none }

  // `+` would stop at the last Moment, and cut short a delay that ends beyond it.
  Moment.checked_from_micros(cause.on_since.micros() + delay.micros())
}

// Moves the clock to the target, or to the next deadline if that comes first.
pub fn Circuit.step_toward(edit self, target: Moment) {
  require target > @now

  if @next_deadline() is some(due) and due <= target {
    @now = due
    @bypasses.expire(due)
    @settle()
  } else {
    @now = target
  }
}

pub fn Circuit.set(edit self, input: Size, is_on: Bool) {
  require input < @matrix.input_count

  @signals[input].switch(is_on, @now)
  @settle()
}

pub fn Circuit.bypass(edit self, take grant: Grant) {
  require grant.until > @now

  @bypasses.add(grant)
  @settle()
}

pub fn Circuit.end_bypass(edit self, name: Str) {
  @bypasses.cancel(name)
  @settle()
}

// Releases an effect's latch if nothing blocks it, and says whether it did.
pub fn Circuit.reset(edit self, effect: Size) -> Bool {
  if not @signals[effect].is_latched or not @blockers(effect).is_empty() { return false }
  @signals[effect].is_latched = false
  @settle()
  true
}

// One pass is enough, since every effect comes after its causes.
fn Circuit.settle(edit self) {
  for effect in @matrix.input_count..@signals.size {
    var is_driven = false, is_latched = @signals[effect].is_latched
    for link in @matrix.columns[effect] {
      if not @acts(effect, link) { continue }
      is_driven = true
      if link.mark is :latched { is_latched = true }
    }

    @signals[effect].is_latched = is_latched
    @signals[effect].switch(is_driven or is_latched, @now)
  }
}
