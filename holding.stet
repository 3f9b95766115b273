// What holds an effect on. It's only for claims, and is never compiled.

part proofs/holding

import ./circuit { Circuit }
import ./matrix { Link }

// Any unbypassed cause stands in the way of a latch's reset. An effect with no latch is only held
// by those that call for it.
pub spec fn holds_on(circuit: Circuit, effect: Size, link: Link) -> Bool {
  if circuit.signals.get(effect)?.is_latched == true {
    circuit.is_unbypassed(effect, link, circuit.now)
  } else {
    circuit.calls_for(effect, link, circuit.now)
  }
}

pub spec fn blocks(circuit: Circuit, cause: Size, effect: Size) -> Bool {
  cause < effect < circuit.signals.size and any link in circuit.matrix.columns[effect] {
    link.cause == cause and holds_on(circuit, effect, link)
  }
}

// Whether a signal blocks an effect, directly or through a chain of others.
pub spec fn is_behind(circuit: Circuit, signal: Size, effect: Size) -> Bool {
  decreases effect
  claim if result {
    signal < effect < circuit.signals.size and circuit.signals[signal].is_on
  }

  any cause in 0..effect {
    blocks(circuit, cause, effect) and (cause == signal or is_behind(circuit, signal, cause))
  }
}
