// What holds an effect on. It's only for claims, and is never compiled.

part proofs/holding

import ./circuit { Circuit }
import ./matrix { Link }
import ./timeline

// Any unbypassed cause stands in the way of a latch's reset. An effect with no latch is only held
// by those that call for it.
pub spec fn holds_on(circuit: Circuit, effect: Size, link: Link) -> Bool {
  if circuit.signals.get(effect)?.is_latched == true {
    circuit.is_unbypassed(effect, link, circuit.now)
  } else {
    circuit.calls_for(effect, link, circuit.now)
  }
}

// Nothing blocks a vote, so a chain of blockers stops at one.
pub spec fn blocks(circuit: Circuit, cause: Size, effect: Size) -> Bool {
  cause < effect
    and circuit.matrix.is_effect(effect)
    and any link in circuit.matrix.columns[effect] {
      link.cause == cause and holds_on(circuit, effect, link)
    }
}

// Whether a signal blocks an effect, directly or through a chain of others.
pub spec fn is_behind(circuit: Circuit, signal: Size, effect: Size) -> Bool {
  decreases effect
  claim if result {
    signal < effect < circuit.signals.size and circuit.signals[signal].is_on
  }

  any cause in 0..effect {
    blocks(circuit, cause, effect) and (cause == signal or is_behind(circuit, signal, cause))
  }
}

// Whether `after` is `before` in the same instant, with some signals cleared or released.
pub spec fn has_eased(before: Circuit, after: Circuit) -> Bool {
  identical(after.matrix, before.matrix)
    and after.now == before.now
    and after.bypasses.grants == before.bypasses.grants
    and after.signals.size == before.signals.size
    and every number, signal in after.signals {
      (if signal.is_on {
        before.signals[number].is_on and signal.on_since == before.signals[number].on_since
      }) and if signal.is_latched { before.signals[number].is_latched }
    }
}

// Whether no bypass has started, no delay has restarted, and only a clear latch has been released.
pub spec fn loses_nothing_held(before: Circuit, after: Circuit) -> Bool {
  identical(after.matrix, before.matrix)
    and after.now >= before.now
    and after.bypasses.grants.all(grant => before.bypasses.grants.has(grant))
    and after.signals.size == before.signals.size
    and every number, signal in before.signals {
      (if signal.is_on and after.signals[number].is_on {
        signal.on_since == after.signals[number].on_since
      }) and if signal.is_latched { after.signals[number].is_latched or before.is_clear(number) }
    }
}

pub spec fn is_on(circuit: Circuit, number: Size) -> Bool {
  circuit.signals.get(number) is some(signal) and signal.is_on
}

// How many of the members that counted in a vote are on afterward.
pub spec fn still_counting(before: Circuit, after: Circuit, vote: Size) -> Int {
  before.counted(vote).count(member => is_on(after, member))
}
