// Runs generated matrices and histories through both the package and the model.

import interlock { Bypass, Episode, Hold, Intersection, Panel }
import random

import ./helpers { at, cell }
import ./model { Model }

const inputs: List<Text> = ["a", "b", "c"]
const effects: List<Text> = ["w", "x", "y", "z"]

// The rules don't depend on the scale of time, so each scenario picks its own.
const tick_lengths: List<Duration> = [1us, 250ms, 1s, 1h + 1us, 10_000h]

// The effects are declared in any order, but only cause those later in the alphabet.
fn random_cells(edit rng: random.Rng, tick_length: Duration) -> List<Intersection> {
  var cells = List<Intersection>()
  for effect in effects {
    for cause in inputs + effects {
      if cause >= effect or rng.below(2) == 0 { continue }
      delay = rng.below(5) * tick_length
      cells.push(cell(cause, effect, match rng.below(9) {
        0 | 1 => :immediate
        2 | 3 => :delayed(delay)
        4 | 5 => :latched
        6 | 7 => :latched_after(delay)
        else => :blocks_reset
      }))
    }
  }

  rng.shuffle(edit cells)
  cells
}

// Makes one random call at the model's time.
fn act(edit rng: random.Rng, edit panel: Panel, edit model: Model) {
  now = model.now
  name = "permit {rng.below(3)}"
  is_name_in_use = model.bypasses.any(bypass => bypass.name == name)
  before = copy panel
  match rng.below(10) {
    0..=4 => {
      input = inputs[rng.below(inputs.size)]
      is_on = rng.below(5) < 2
      panel.set(now, input, is_on)
      if is_on { model.inputs_on.add(input) } else { _ = model.inputs_on.swap_remove(input) }
    }
    5..=7 => {
      effect = effects[rng.below(effects.size)]
      was_latched = model.latched.has(effect)
      answer = panel.reset(now, effect)
      expect (answer is :released) == model.reset(effect)
      expect (answer is :not_latched) == not was_latched
      if answer is :blocked(hold) { expect panel.hold(effect) == hold }
    }
    8 => {
      chosen = model.cells.filter(_ => rng.below(3) == 0).map(cell => (cell.cause, cell.effect))
      until = now + rng.below(8) * model.tick_length
      bypass = Bypass { name, intersections: chosen, until }
      if chosen.is_empty() or bypass.until == now or is_name_in_use {
        expect panel.bypass(now, bypass) fails _
        expect panel == before
      } else {
        panel.bypass(now, bypass)
        model.bypasses.push(bypass)
      }
    }
    else => if is_name_in_use {
      panel.end_bypass(now, name)
      model.bypasses.retain(bypass => bypass.name != name)
    } else {
      expect panel.end_bypass(now, name) fails :unknown_bypass(_)
      expect panel == before
    }
  }

  model.update()
}

// Calls `check` after each step. Half of the steps come in the same instant as the one before.
fn run_scenario<E>(seed: u64, check: fn(Panel, Model) fails E) {
  var rng = random.new(seed), declared = copy effects
  rng.shuffle(edit declared)
  tick_length = tick_lengths[rng.below(tick_lengths.size)]
  start = at(0) + (rng.below(100) - 50) * tick_length
  cells = random_cells(edit rng, tick_length)
  var panel = Panel.new(inputs, declared, cells, start)
  var model = Model { signals: inputs + effects, cells, now: start, tick_length }
  for _ in 0..40 {
    if rng.below(2) == 0 {
      for _ in 0..=rng.below(5) { model.tick() }
    }

    act(edit rng, edit panel, edit model)
    panel.advance(model.now)
    check(panel, model)
  }
}

fn with_sorted_causes(episode: Episode) -> Episode {
  Episode { ..episode, first_causes: episode.first_causes.sorted() }
}

fn in_name_order(episodes: [Episode]) -> List<Episode> {
  episodes.map(with_sorted_causes).sorted_by(episode => episode.effect[..])
}

// Several orders of resets may work. Another test tries the one that's given.
fn with_sorted_resets(hold: Hold) -> Hold {
  Hold { ..hold, resets_first: hold.resets_first.sorted() }
}

test "the panel agrees with the model" (seed: u64) {
  run_scenario(seed, (panel, model) => {
    expect panel.in_force().sorted() == effects.filter(effect => model.is_on(effect))
    expect panel.bypasses() == model.bypasses
    expect in_name_order(panel.episodes()) == in_name_order(model.episodes)
    expect panel.episodes().map(episode => episode.started).is_sorted()
    expect panel.now() == model.now and panel.next_deadline() == model.next_deadline()
    expect panel.holds() == panel.in_force().filter_map(effect => panel.hold(effect))
    for effect in effects {
      expect panel.is_in_force(effect) == model.is_on(effect)
      expect panel.hold(effect).map(with_sorted_resets) == model.hold(effect)
      latest = model.episodes.filter(episode => episode.effect == effect).last()
      expect panel.latest_episode(effect).map(with_sorted_causes) == latest
    }

    // Each effect is listed after any that cause it.
    listed = panel.in_force()
    for cell in model.cells {
      if listed.find(cell.cause) is some(cause) and listed.find(cell.effect) is some(effect) {
        expect cause < effect
      }
    }
  })
}

test "extra calls of advance change nothing, and no answer changes before the deadline" (
  seed: u64,
) {
  run_scenario(seed, (panel, model) => {
    var polled = copy panel, jumped = copy panel
    for _ in 0..8 {
      before = copy polled
      polled.advance(polled.now() + max(model.tick_length * 7 / 10, 1us))
      if before.next_deadline() is some(due) and due <= polled.now() { continue }
      expect polled.holds() == before.holds() and polled.bypasses() == before.bypasses()
    }

    jumped.advance(polled.now())
    expect jumped == polled
  })
}

// Clears and resets what's given, and says whether the effect can then be made to go off.
fn releases(take panel: Panel, effect: Str, to_clear: [Text], to_reset: [Text]) -> Bool {
  now = panel.now()
  for input in to_clear { panel.set(now, input, false) }
  for upstream in to_reset + [effect] { _ = panel.reset(now, upstream) }
  not panel.is_in_force(effect)
}

test "doing all that a hold lists releases it, and leaving out any one thing doesn't" (seed: u64) {
  run_scenario(seed, (panel, _) => {
    for hold in panel.holds() {
      expect releases(panel, hold.effect, hold.inputs_to_clear, hold.resets_first)
      for spared in hold.inputs_to_clear + hold.resets_first {
        other_inputs = inputs.filter(name => name != spared)
        other_effects = effects.filter(name => name != spared)
        expect not releases(panel, hold.effect, other_inputs, other_effects)
      }
    }
  })
}

test "taking the ended episodes loses none, and repeats none" (seed: u64) {
  run_scenario(seed, (panel, _) => {
    var kept = copy panel, drained = copy panel
    taken = drained.take_ended_episodes()
    for input in inputs {
      kept.set(panel.now(), input, true)
      drained.set(panel.now(), input, true)
    }

    expect in_name_order(taken + drained.episodes()) == in_name_order(kept.episodes())
  })
}
