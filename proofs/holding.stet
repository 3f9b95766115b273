// Lemmas about what holds an effect on.

part of holding

pub proof fn chains_join(circuit: Circuit, signal: Size, middle: Size, effect: Size) {
  require is_behind(circuit, signal, middle) and is_behind(circuit, middle, effect)
  claim is_behind(circuit, signal, effect)
  decreases effect

  prove every cause in 0..effect {
    if blocks(circuit, cause, effect) and is_behind(circuit, middle, cause) {
      is_behind(circuit, signal, cause)
    }
  } by {
    chains_join(circuit, signal, middle, cause)
  }
}

// A search that follows every blocker misses nothing.
pub proof fn search_finds_all(circuit: Circuit, found: [Size], effect: Size) {
  require every cause: Size {
    if blocks(circuit, cause, effect) { found.has(cause) }
  }

  require every signal in found {
    every cause: Size {
      if blocks(circuit, cause, signal) { found.has(cause) }
    }
  }

  claim every signal: Size {
    if is_behind(circuit, signal, effect) { found.has(signal) }
  }

  decreases effect

  prove every cause in 0..effect {
    if blocks(circuit, cause, effect) {
      every signal: Size {
        if is_behind(circuit, signal, cause) { found.has(signal) }
      }
    }
  } by {
    search_finds_all(circuit, found, cause)
  }
}

// A search that only follows blockers finds nothing else.
pub proof fn search_finds_no_more(circuit: Circuit, found: [Size], effect: Size, at: Size) {
  require every index, signal in found {
    blocks(circuit, signal, effect)
      or any earlier in 0..index { blocks(circuit, signal, found[earlier]) }
  }

  require at < found.size
  claim is_behind(circuit, found[at], effect)
  decreases at

  prove every earlier in 0..at {
    if blocks(circuit, found[at], found[earlier]) { is_behind(circuit, found[at], effect) }
  } by {
    search_finds_no_more(circuit, found, effect, earlier)
    chains_join(circuit, found[at], found[earlier], effect)
  }
}

// Clearing an input or releasing a latch never turns anything on.
pub proof fn clearing_eases(before: Circuit, after: Circuit, released: Size?) {
  require before.is_settled() and after.is_settled() and after.follows(before, released)
  require after.now == before.now and after.bypasses.grants == before.bypasses.grants
  require every input in 0..before.matrix.input_count {
    if after.signals[input].is_on { before.signals[input].is_on }
  }

  claim has_eased(before, after)

  timeline.more_causes_more_effects(after, before, after.signals.size)
}

// Once the inputs, votes and latches behind an effect are cleared, nothing holds it but its own
// latch.
pub proof fn nothing_left_behind(before: Circuit, after: Circuit, effect: Size) {
  require has_eased(before, after) and after.is_settled() and effect < before.signals.size
  require every number, signal in after.signals {
    if is_behind(before, number, effect) {
      not signal.is_latched and if not before.matrix.is_effect(number) { not signal.is_on }
    }
  }

  claim if before.signals[effect].is_latched { after.is_clear(effect) }
  claim if before.matrix.is_effect(effect) and not after.signals[effect].is_latched {
    not after.signals[effect].is_on
  }

  decreases effect

  prove every cause in 0..effect {
    if blocks(before, cause, effect) { not after.signals[cause].is_on }
  } by {
    nothing_left_behind(before, after, cause)
  }
}

// While a signal stays on and no bypass starts, so does every effect that it's behind.
pub proof fn stays_behind(before: Circuit, after: Circuit, signal: Size, effect: Size) {
  require is_behind(before, signal, effect)
    and after.is_settled()
    and loses_nothing_held(before, after)
  require after.signals[signal].is_on
  claim is_behind(after, signal, effect) and after.signals[effect].is_on
  decreases effect

  prove every cause in 0..effect {
    if blocks(before, cause, effect) and (cause == signal or is_behind(before, signal, cause)) {
      is_behind(after, signal, effect) and after.signals[effect].is_on
    }
  } by {
    if cause != signal { stays_behind(before, after, signal, cause) }
    prove every link in before.matrix.columns[effect] {
      if link.cause == cause and holds_on(before, effect, link) {
        holds_on(after, effect, link) and after.signals[effect].is_on
      }
    }
  }
}

// Clearing makes no new member count.
pub proof fn no_others_count(before: Circuit, after: Circuit, vote: Size) {
  require has_eased(before, after) and vote < before.signals.size
  claim after.counted(vote).size <= still_counting(before, after, vote)

  counted_by_links(before, after, vote)
}

// Until a bypass starts, a member that counted still does while it's on.
pub proof fn those_left_count(before: Circuit, after: Circuit, vote: Size) {
  require identical(after.matrix, before.matrix) and vote < before.signals.size
  require after.bypasses.grants.all(grant => before.bypasses.grants.has(grant))
  claim after.counted(vote).size >= still_counting(before, after, vote)

  prove every link in before.matrix.columns[vote] {
    if before.is_unbypassed(vote, link, before.now) and is_on(after, link.cause) {
      after.is_unbypassed(vote, link, after.now)
    }
  }

  counted_by_links(before, after, vote)
}

proof fn counted_by_links(before: Circuit, after: Circuit, vote: Size) {
  require identical(after.matrix, before.matrix) and vote < before.signals.size
  claim after.counted(vote).size
    == before.matrix.columns[vote].count(link => after.is_unbypassed(vote, link, after.now))
  claim still_counting(before, after, vote) == before.matrix.columns[vote].count(link => {
    before.is_unbypassed(vote, link, before.now) and is_on(after, link.cause)
  })
}
