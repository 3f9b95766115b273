// Evaluates a matrix of causes against protective effects.
//
// A Panel has no clock of its own. Each call that changes it says when it happens, and the panel
// first works through all that falls due up to and including that time. Its answers describe the
// time of the latest call. A call that fails changes nothing.

pub module

import ./circuit { Circuit }
import ./matrix { Matrix }

pub type Mark = matrix.Mark
pub type Intersection = matrix.Intersection
pub type MatrixError = matrix.MatrixError

pub type PanelError =
  | out_of_order(Moment)  // The panel has already reached this later time.
  | unknown_input(Text)
  | unknown_effect(Text)

pub PanelError is Shown {
  fn text(self) -> Text {
    match self {
      :out_of_order(now) => "time can't go back, and the panel has reached {now}"
      :unknown_input(name) => "{name} isn't a declared input"
      :unknown_effect(name) => "{name} isn't a declared effect"
    }
  }
}

// Why an effect is on, and what it would take to release it.
pub data Hold {
  effect: Text,
  is_latched: Bool,             // If it isn't, it goes off by itself once its blockers clear.
  blockers: List<Text>,         // Its own causes that have to clear, which may be effects.
  inputs_to_clear: List<Text>,  // The inputs that are behind those, through any chain of effects.
  resets_first: List<Text>,     // The latched effects in those chains, in an order that works.
}

pub type ResetResult = released | not_latched | blocked(Hold)

pub type Panel { circuit: Circuit }

// Makes a panel whose inputs are all clear. `inputs` are the causes that come from outside.
pub fn Panel.new(
  inputs: [Text],
  effects: [Text],
  intersections: [Intersection],
  start: Moment,
) -> Panel fails MatrixError {
  Panel { circuit: Circuit.new(Matrix.new(inputs, effects, intersections), start) }
}

// Lets time pass.
pub fn Panel.advance(edit self, to: Moment) fails PanelError {
  if to < @now() { fail PanelError.out_of_order(@now()) }
  while @circuit.now < to { @circuit.step_toward(to) }
}

// Turns an input on, or clears it. Repeating its present state doesn't restart a delay.
pub fn Panel.set(edit self, at: Moment, input: Str, is_on: Bool) fails PanelError {
  number = @find_input(input)
  @advance(at)
  @circuit.set(number, is_on)
}

// Releases a latched effect, if all of its causes are clear. A request that's blocked isn't
// remembered, so nothing restarts by surprise when the causes clear later.
pub fn Panel.reset(edit self, at: Moment, effect: Str) -> ResetResult fails PanelError {
  number = @find_effect(effect)
  @advance(at)
  if @circuit.reset(number) { return :released }
  if @circuit.signals[number].is_latched { :blocked(@describe_hold(number)) } else { :not_latched }
}

// The time that the panel has reached.
pub fn Panel.now(self) -> Moment { @circuit.now }

// When to call `advance` next, if nothing else happens first. No effect changes before then.
pub fn Panel.next_deadline(self) -> Moment? { @circuit.next_deadline() }

pub fn Panel.is_in_force(self, effect: Str) -> Bool fails PanelError {
  @circuit.signals[@find_effect(effect)].is_on
}

// The effects that are on, each after any that cause it.
pub fn Panel.in_force(self) -> List<Text> { @names(@circuit.effects_on()) }

// What holds an effect on, or none if it's off.
pub fn Panel.hold(self, effect: Str) -> Hold? fails PanelError {
  number = @find_effect(effect)
  if @circuit.signals[number].is_on { @describe_hold(number) } else { none }
}

// What holds each effect that's on, in the order of `in_force`.
pub fn Panel.holds(self) -> List<Hold> {
  @circuit.effects_on().map(effect => @describe_hold(effect))
}

fn Panel.describe_hold(self, effect: Size) -> Hold {
  upstream = @circuit.all_blockers(effect)
  Hold {
    effect: @circuit.matrix.names[effect],
    is_latched: @circuit.signals[effect].is_latched,
    blockers: @names(@circuit.blockers(effect)),
    inputs_to_clear: @names(upstream.filter(signal => signal < @circuit.matrix.input_count)),
    resets_first: @names(upstream.filter(signal => @circuit.signals[signal].is_latched)),
  }
}

fn Panel.find_input(self, name: Str) -> Size {
  @circuit.matrix.find_input(name) else fail PanelError.unknown_input(name)
}

fn Panel.find_effect(self, name: Str) -> Size {
  @circuit.matrix.find_effect(name) else fail PanelError.unknown_effect(name)
}

fn Panel.names(self, signals: [Size]) -> List<Text> {
  signals.map(signal => @circuit.matrix.names[signal])
}
