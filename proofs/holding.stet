// Lemmas about what holds an effect on.

part of holding

pub proof fn chains_join(circuit: Circuit, signal: Size, middle: Size, effect: Size) {
  require is_behind(circuit, signal, middle) and is_behind(circuit, middle, effect)
  claim is_behind(circuit, signal, effect)
  decreases effect

  prove every cause in 0..effect {
    if blocks(circuit, cause, effect) and is_behind(circuit, middle, cause) {
      is_behind(circuit, signal, cause)
    }
  } by {
    chains_join(circuit, signal, middle, cause)
  }
}

// A search that follows every blocker misses nothing.
pub proof fn search_finds_all(circuit: Circuit, found: [Size], effect: Size) {
  require every cause: Size {
    if blocks(circuit, cause, effect) { found.has(cause) }
  }

  require every signal in found {
    every cause: Size {
      if blocks(circuit, cause, signal) { found.has(cause) }
    }
  }

  claim every signal: Size {
    if is_behind(circuit, signal, effect) { found.has(signal) }
  }

  decreases effect

  prove every cause in 0..effect {
    if blocks(circuit, cause, effect) {
      every signal: Size {
        if is_behind(circuit, signal, cause) { found.has(signal) }
      }
    }
  } by {
    search_finds_all(circuit, found, cause)
  }
}

// A search that only follows blockers finds nothing else.
pub proof fn search_finds_no_more(circuit: Circuit, found: [Size], effect: Size, at: Size) {
  require every index, signal in found {
    blocks(circuit, signal, effect)
      or any earlier in 0..index { blocks(circuit, signal, found[earlier]) }
  }

  require at < found.size
  claim is_behind(circuit, found[at], effect)
  decreases at

  prove every earlier in 0..at {
    if blocks(circuit, found[at], found[earlier]) { is_behind(circuit, found[at], effect) }
  } by {
    search_finds_no_more(circuit, found, effect, earlier)
    chains_join(circuit, found[at], found[earlier], effect)
  }
}
