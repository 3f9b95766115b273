// Runs generated matrices and histories through both the package and the model.

import interlock { Bypass, Episode, Hold, Intersection, Panel, PanelError, Vote }
import random

import ./helpers { at, cell }
import ./model { Model }

const inputs: List<Text> = ["a", "b", "c"]
const effects: List<Text> = ["w", "x", "y", "z"]
const vote_names: List<Text> = ["v", "wv", "xv"]

// The rules don't depend on the scale of time, so each scenario picks its own.
const tick_lengths: List<Duration> = [1us, 250ms, 1s, 1h + 1us, 10_000h]

// The effects and votes are declared in any order, but only cause those later in the alphabet.
fn random_vote(edit rng: random.Rng, name: Str) -> Vote {
  var members = (inputs + effects + vote_names).filter(member => member < name)
  rng.shuffle(edit members)
  members.truncate(1 + rng.below(5))
  Vote { name, members, needed: 1 + rng.below(min(members.size, 3)) }
}

fn random_cells(
  edit rng: random.Rng,
  signals: [Text],
  tick_length: Duration,
) -> List<Intersection> {
  var cells = List<Intersection>()
  for effect in effects {
    for cause in signals {
      if cause >= effect or rng.below(2) == 0 { continue }
      delay = rng.below(5) * tick_length
      cells.push(cell(cause, effect, match rng.below(9) {
        0 | 1 => :immediate
        2 | 3 => :delayed(delay)
        4 | 5 => :latched
        6 | 7 => :latched_after(delay)
        else => :blocks_reset
      }))
    }
  }

  // A matrix is refused if it blocks the reset of an effect that can't latch.
  can_latch =
    cells.filter(cell => cell.mark is :latched | :latched_after(_)).map(cell => cell.effect)
  cells.retain(cell => cell.mark is not :blocks_reset or can_latch.has(cell.effect))
  rng.shuffle(edit cells)
  cells
}

// It may be empty, already over or too much for a vote.
fn random_bypass(edit rng: random.Rng, model: Model, name: Str) -> Bypass {
  members = model.votes.flat_map(vote => vote.members.map(member => (member, vote.name)))
  chosen = model.cells.filter(_ => rng.below(3) == 0).map(cell => (cell.cause, cell.effect))
    + members.filter(_ => rng.below(5) == 0)
  Bypass { name, intersections: chosen, until: model.now + rng.below(8) * model.tick_length }
}

type BypassCall = start | amend

// The errors that the call may give, or none if it has to succeed. There's only a choice among the
// votes that it would leave short.
fn refusals(model: Model, call: BypassCall, bypass: Bypass) -> List<PanelError> {
  name = bypass.name
  is_in_force = model.bypasses.any(other => other.name == name)
  if call is :amend and not is_in_force { return [:unknown_bypass(name)] }
  if bypass.intersections.is_empty() { return [:empty_bypass(name)] }
  if bypass.until == model.now { return [:bypass_already_over(name)] }
  if call is :start and is_in_force { return [:bypass_name_in_use(name)] }
  model.left_short(bypass).map(vote => PanelError.too_few_members(vote))
}

fn try_bypass(edit panel: Panel, edit model: Model, call: BypassCall, bypass: Bypass) {
  expected = refusals(model, call, bypass)
  before = copy panel
  {
    match call {
      :start => panel.bypass(model.now, bypass)
      :amend => panel.amend_bypass(model.now, bypass)
    }
  } catch error {
    expect expected.has(error) and panel == before
    return
  }

  expect expected == []
  model.put(bypass)
}

// It's usually one that's in force, if there are any.
fn name_to_amend(edit rng: random.Rng, model: Model, other_name: Str) -> Text {
  if model.bypasses.is_empty() or rng.below(5) == 0 { return other_name }
  model.bypasses[rng.below(model.bypasses.size)].name
}

// Makes one random call at the model's time.
fn act(edit rng: random.Rng, edit panel: Panel, edit model: Model) {
  now = model.now
  name = "permit {rng.below(3)}"
  match rng.below(12) {
    0..=4 => {
      input = inputs[rng.below(inputs.size)]
      is_on = rng.below(5) < 2
      panel.set(now, input, is_on)
      if is_on { model.inputs_on.add(input) } else { _ = model.inputs_on.swap_remove(input) }
    }
    5..=7 => {
      effect = effects[rng.below(effects.size)]
      was_latched = model.latched.has(effect)
      answer = panel.reset(now, effect)
      expect (answer is :released) == model.reset(effect)
      expect (answer is :not_latched) == not was_latched
      if answer is :blocked(hold) { expect panel.hold(effect) == hold }
    }
    8 => try_bypass(edit panel, edit model, :start, random_bypass(edit rng, model, name))
    9 | 10 => {
      amended = name_to_amend(edit rng, model, name)
      try_bypass(edit panel, edit model, :amend, random_bypass(edit rng, model, amended))
    }
    else => if model.bypasses.any(bypass => bypass.name == name) {
      panel.end_bypass(now, name)
      model.bypasses.retain(bypass => bypass.name != name)
    } else {
      before = copy panel
      expect panel.end_bypass(now, name) fails :unknown_bypass(_)
      expect panel == before
    }
  }

  model.update()
}

// Runs a matrix without votes and one with them, and calls `check` after each step. Half of the
// steps come in the same instant as the one before.
fn run_scenario<E>(seed: u64, check: fn(Panel, Model) fails E) {
  var rng = random.new(seed), declared = copy effects
  votes = vote_names[..each(0, vote_names.size)].map(name => random_vote(edit rng, name))
  var declared_votes = copy votes
  rng.shuffle(edit declared)
  rng.shuffle(edit declared_votes)
  signals = (inputs + effects + votes.map(vote => vote.name)).sorted()
  tick_length = tick_lengths[rng.below(tick_lengths.size)]
  start = at(0) + (rng.below(100) - 50) * tick_length
  cells = random_cells(edit rng, signals, tick_length)
  var panel = Panel.new(inputs, declared, cells, start, declared_votes)
  var model = Model { signals, cells, votes, now: start, tick_length }
  for _ in 0..48 {
    if rng.below(2) == 0 {
      for _ in 0..=rng.below(5) { model.tick() }
    }

    act(edit rng, edit panel, edit model)
    panel.advance(model.now)
    check(panel, model)
  }
}

fn with_sorted_causes(episode: Episode) -> Episode {
  Episode {
    ..episode,
    first_causes: episode.first_causes.sorted(),
    first_votes: episode.first_votes.sorted_by(first => first.vote[..]),
    latched_by: episode.latched_by.sorted(),
  }
}

fn in_name_order(episodes: [Episode]) -> List<Episode> {
  episodes.map(with_sorted_causes).sorted_by(episode => episode.effect[..])
}

// Several orders of resets may work. Another test tries the one that's given.
fn with_sorted_lists(hold: Hold) -> Hold {
  Hold {
    ..hold,
    resets_first: hold.resets_first.sorted(),
    votes_to_clear: hold.votes_to_clear.sorted_by(listed => listed.vote[..]),
  }
}

test "the panel agrees with the model" (seed: u64) {
  run_scenario(seed, (panel, model) => {
    expect panel.in_force().sorted() == effects.filter(effect => model.is_on(effect))
    expect panel.bypasses() == model.bypasses
    expect in_name_order(panel.episodes()) == in_name_order(model.episodes)
    expect panel.episodes().map(episode => episode.started).is_sorted()
    expect panel.now() == model.now and panel.next_deadline() == model.next_deadline()
    expect panel.holds() == panel.in_force().filter_map(effect => panel.hold(effect))
    for effect in effects {
      expect panel.is_in_force(effect) == model.is_on(effect)
      expect panel.hold(effect).map(with_sorted_lists) == model.hold(effect)
      latest = model.episodes.filter(episode => episode.effect == effect).last()
      expect panel.latest_episode(effect).map(with_sorted_causes) == latest
    }

    for vote in model.votes { expect panel.standing(vote.name) == model.standing(vote) }

    // Each effect is listed after any that cause it.
    listed = panel.in_force()
    for cell in model.cells {
      if listed.find(cell.cause) is some(cause) and listed.find(cell.effect) is some(effect) {
        expect cause < effect
      }
    }
  })
}

test "extra calls of advance change nothing, and no answer changes before the deadline" (
  seed: u64,
) {
  run_scenario(seed, (panel, model) => {
    var polled = copy panel, jumped = copy panel
    for _ in 0..8 {
      before = copy polled
      polled.advance(polled.now() + max(model.tick_length * 7 / 10, 1us))
      if before.next_deadline() is some(due) and due <= polled.now() { continue }
      expect polled.holds() == before.holds() and polled.bypasses() == before.bypasses()
      for vote in model.votes {
        expect polled.standing(vote.name) == before.standing(vote.name)
      }
    }

    jumped.advance(polled.now())
    expect jumped == polled
  })
}

// Clears and resets what's given, and says whether the effect can then be made to go off.
fn releases(take panel: Panel, effect: Str, to_clear: [Text], to_reset: [Text]) -> Bool {
  now = panel.now()
  for input in to_clear { panel.set(now, input, false) }
  for upstream in to_reset + [effect] { _ = panel.reset(now, upstream) }
  not panel.is_in_force(effect)
}

fn is_on(panel: Panel, model: Model, name: Str) -> Bool {
  if effects.has(name) { return panel.is_in_force(name) }
  if vote_names.has(name) { return panel.standing(name).is_on }
  model.inputs_on.has(name)
}

// Turns a signal off as an operator would, going only by holds and standings.
fn turn_off(edit rng: random.Rng, edit panel: Panel, name: Str) {
  now = panel.now()
  if inputs.has(name) {
    panel.set(now, name, false)
  } else if vote_names.has(name) {
    standing = panel.standing(name)
    turn_off_any(
      edit rng,
      edit panel,
      standing.counting.size - standing.needed + 1,
      standing.counting,
    )
  } else if panel.hold(name) is some(hold) {
    for listed in hold.votes_to_clear {
      turn_off_any(edit rng, edit panel, listed.must_go_off, listed.members)
    }

    for input in hold.inputs_to_clear { panel.set(now, input, false) }
    for latch in hold.resets_first + [name] { expect panel.reset(now, latch) is not :blocked(_) }
  }
}

fn turn_off_any(edit rng: random.Rng, edit panel: Panel, count: Int, take members: List<Text>) {
  rng.shuffle(edit members)
  for index in 0..count { turn_off(edit rng, edit panel, members[index]) }
}

// Clears and resets all that it can without turning off any of the spared signals.
fn all_off_but(take panel: Panel, model: Model, spared: [Text]) -> Panel {
  for name in inputs + effects {
    if spared.has(name) { continue }
    var tried = copy panel
    if inputs.has(name) {
      tried.set(panel.now(), name, false)
    } else {
      _ = tried.reset(panel.now(), name)
    }

    if spared.all(member => is_on(tried, model, member)) { panel = tried }
  }

  panel
}

test "doing all that a hold lists releases it, and leaving out any one thing doesn't" (seed: u64) {
  var rng = random.new(seed)
  run_scenario(seed, (panel, model) => {
    for hold in panel.holds() {
      var cleared = copy panel
      turn_off(edit rng, edit cleared, hold.effect)
      expect not cleared.is_in_force(hold.effect)
      for listed in hold.votes_to_clear {
        var members = copy listed.members
        rng.shuffle(edit members)
        expect all_off_but(panel, model, members[listed.must_go_off - 1..]).is_in_force(hold.effect)
      }

      for spared in hold.inputs_to_clear + hold.resets_first {
        other_inputs = inputs.filter(name => name != spared)
        other_effects = effects.filter(name => name != spared)
        expect not releases(panel, hold.effect, other_inputs, other_effects)
      }
    }
  })
}

test "taking the ended episodes loses none, and repeats none" (seed: u64) {
  run_scenario(seed, (panel, _) => {
    var kept = copy panel, drained = copy panel
    taken = drained.take_ended_episodes()
    expect taken
      == panel.episodes().filter(episode => (episode.ended else panel.now()) < panel.now())
    for input in inputs {
      kept.set(panel.now(), input, true)
      drained.set(panel.now(), input, true)
    }

    expect in_name_order(taken + drained.episodes()) == in_name_order(kept.episodes())
  })
}
