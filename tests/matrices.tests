// Checks which matrices are refused, on generated ones that have every kind of fault.

import interlock { Intersection, Mark, MatrixError, Panel }
import random

import ./helpers { at, cell }

data Draft { inputs: List<Text>, effects: List<Text>, cells: List<Intersection> }

fn pick(edit rng: random.Rng, names: [Text]) -> Text {
  if rng.below(20) == 0 {
    ["a", "x", "undeclared"][rng.below(3)]
  } else {
    names[rng.below(names.size)]
  }
}

fn random_draft(edit rng: random.Rng) -> Draft {
  var draft = Draft { inputs: ["a", "b"], effects: ["w", "x", "y", "z"], cells: [] }
  rng.shuffle(edit draft.effects)
  declared = draft.inputs + draft.effects
  for _ in 0..rng.below(7) {
    delay = (rng.below(5) - 1) * 1us
    marks = [Mark.delayed(delay), :latched_after(delay), :immediate, :latched, :blocks_reset]
    cause = pick(edit rng, declared)
    effect = pick(edit rng, draft.effects)
    draft.cells.push(cell(cause, effect, marks[rng.below(marks.size)]))
  }

  if rng.below(20) == 0 { draft.inputs.push(pick(edit rng, declared)) }
  if rng.below(20) == 0 { draft.effects.push(pick(edit rng, declared)) }
  draft
}

fn Draft.times_declared(self, name: Str) -> Int { (@inputs + @effects).count(each => each == name) }

fn Draft.times_marked(self, cause: Str, effect: Str) -> Int {
  @cells.count(cell => cell.cause == cause and cell.effect == effect)
}

fn Draft.leads_to(self, from: Str, to: Str, steps: Int) -> Bool {
  steps > 0 and @cells.any(cell => {
    cell.cause == from and (cell.effect == to or @leads_to(cell.effect, to, steps - 1))
  })
}

fn Draft.is_sound(self) -> Bool {
  (@inputs + @effects).all(name => @times_declared(name) == 1) and @cells.all(cell => {
    @times_declared(cell.cause) == 1
      and @effects.has(cell.effect)
      and @times_marked(cell.cause, cell.effect) == 1
      and not has_negative_delay(cell)
      and not @leads_to(cell.effect, cell.effect, @effects.size)
  })
}

fn has_negative_delay(cell: Intersection) -> Bool {
  cell.mark is :delayed(delay) | :latched_after(delay) and delay < 0s
}

fn Draft.has_fault(self, fault: MatrixError) -> Bool {
  match fault {
    :duplicate_name(name) => @times_declared(name) > 1
    :unknown_cause(name) => @cells.any(cell => cell.cause == name) and @times_declared(name) == 0
    :unknown_effect(name) => @cells.any(cell => cell.effect == name) and not @effects.has(name)
    :marked_twice(cell) => @times_marked(cell.cause, cell.effect) > 1
    :negative_delay(cell) => @cells.has(cell) and has_negative_delay(cell)
    :feedback(members) => not members.is_empty() and every index, effect in members {
      @times_marked(members[(index + 1) % members.size], effect) > 0
    }
  }
}

test "a matrix is refused just when it has a fault, and the error names one" (seed: u64) {
  var rng = random.new(seed)
  for _ in 0..20 {
    draft = random_draft(edit rng)
    var panel = Panel.new(draft.inputs, draft.effects, draft.cells, at(0)) catch fault {
      expect draft.has_fault(fault)
      continue
    }

    expect draft.is_sound()
    expect panel.in_force() == [] and panel.episodes() == [] and panel.bypasses() == []

    // Every name keeps its role, even one that's in no intersection.
    for effect in draft.effects { expect not panel.is_in_force(effect) }
    for input in draft.inputs { expect panel.set(at(0), input, true) succeeds }
  }
}
