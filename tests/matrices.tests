// Which matrices are refused. There's an example of each fault first, and then a test on generated
// matrices that have every kind.

import interlock { Hold, Intersection, Mark, MatrixError, Panel, Vote }
import random

import ./helpers { at, cell, high, voted_panel }

test "a name means one thing" {
  expect Panel.new(["a", "a"], [], [], at(0)) fails :duplicate_name("a")
  expect Panel.new([], ["x", "x"], [], at(0)) fails :duplicate_name("x")
  expect Panel.new(["a"], ["a"], [], at(0)) fails :duplicate_name("a")
}

test "a misspelled name is refused, and so is an input in place of an effect" {
  expect Panel.new(["a"], ["x"], [cell("b", "x", :immediate)], at(0)) fails :unknown_cause("b")
  expect Panel.new(["a"], ["x"], [cell("a", "y", :immediate)], at(0)) fails :unknown_effect("y")
  expect Panel.new(["a"], ["x"], [cell("x", "a", :immediate)], at(0)) fails :unknown_effect("a")
}

test "an intersection has one mark, and no negative delay" {
  twice = [cell("a", "x", :immediate), cell("a", "x", :latched)]
  expect Panel.new(["a"], ["x"], twice, at(0)) fails :marked_twice(_)
  negative = each(Mark.delayed(-1us), :latched_after(-1us))
  expect Panel.new(["a"], ["x"], [cell("a", "x", negative)], at(0)) fails :negative_delay(_)
}

test "a loop is refused, with its members" {
  expect Panel.new([], ["x"], [cell("x", "x", :immediate)], at(0)) fails :feedback(["x"])

  cells = [
    cell("x", "w", :immediate),
    cell("x", "y", :immediate),
    cell("y", "z", :delayed(1s)),
    cell("z", "x", :latched),
  ]
  expect Panel.new([], ["w", "x", "y", "z"], cells, at(0)) fails :feedback(["x", "z", "y"])
}

fn with_high(vote: Vote) { _ = voted_panel(votes: [vote]) }

test "a faulty vote is refused by name" {
  expect with_high(Vote { ..high(), needed: each(-1, 0, 4) }) fails :needed_out_of_range("high")
  expect with_high(Vote { ..high(), members: [] }) fails :needed_out_of_range("high")
  expect with_high(Vote { ..high(), members: ["A", "B", "A"] }) fails :repeated_member("A", "high")
  expect with_high(Vote { ..high(), members: ["A", "D"] }) fails :unknown_member("D", "high")
  expect with_high(Vote { ..high(), name: "A" }) fails :duplicate_name("A")
  expect with_high(Vote { ..high(), name: "shut" }) fails :duplicate_name("shut")
  expect voted_panel(votes: [high(), high()]) fails :duplicate_name("high")
  expect with_high(Vote { ..high(), members: ["A", "shut"] }) fails :feedback(["shut", "high"])
  expect with_high(Vote { ..high(), members: ["A", "high"] }) fails :feedback(["high"])
  expect voted_panel([cell("M", "high", :immediate)]) fails :unknown_effect("high")
}

// Heat latches trip, trip has the given mark against stop, and door blocks a reset of stop.
fn machine(trip_mark: Mark, others: [Intersection] = []) -> Panel {
  cells = [
    cell("heat", "trip", :latched),
    cell("trip", "stop", trip_mark),
    cell("door", "stop", :blocks_reset),
  ]

  Panel.new(["heat", "door"], ["trip", "stop"], cells + others, at(0))
}

test "a mark that blocks the reset of an effect that can't latch is refused" {
  expect machine(each(Mark.immediate, :delayed(5s))) fails :nothing_to_reset(named)
    and named == cell("door", "stop", :blocks_reset)
}

test "any other fault in such a matrix is the one that's named" {
  expect machine(:immediate, [cell("smoke", "trip", :immediate)]) fails :unknown_cause("smoke")
  expect machine(:immediate, [cell("stop", "trip", :immediate)]) fails :feedback(_)
}

test "a delayed latch is enough for the mark, which then blocks the reset" {
  var panel = machine(:latched_after(1s))
  panel.set(at(1), "heat", true)
  panel.set(at(3), "heat", false)
  panel.set(at(3), "door", true)
  expect panel.reset(at(4), "trip") == :released
  expect panel.reset(at(4), "stop") is :blocked(Hold { blockers: ["door"], .. })
}

expect "{MatrixError.feedback(["x", "y"])}" == "these effects cause each other in a loop: x, y"

expect "{MatrixError.nothing_to_reset(cell("door", "stop", :blocks_reset))}"
  == "door is marked to block a reset of stop, which nothing latches"

data Draft { inputs: List<Text>, effects: List<Text>, cells: List<Intersection>, votes: List<Vote> }

const possible_votes: List<Text> = ["u", "v"]

fn pick(edit rng: random.Rng, names: [Text]) -> Text {
  if rng.below(20) == 0 {
    ["a", "x", "u", "undeclared"][rng.below(4)]
  } else {
    names[rng.below(names.size)]
  }
}

fn random_draft(edit rng: random.Rng) -> Draft {
  var draft = Draft { inputs: ["a", "b"], effects: ["w", "x", "y", "z"], cells: [], votes: [] }
  rng.shuffle(edit draft.effects)
  vote_names = possible_votes[..rng.below(3)]
  declared = draft.inputs + draft.effects + vote_names
  for name in vote_names {
    members = List.filled_by(1 + rng.below(3), _ => pick(edit rng, declared))
    needed = if rng.below(5) == 0 { rng.below(6) - 1 } else { 1 + rng.below(members.size) }
    draft.votes.push(Vote { name: pick(edit rng, [name]), members, needed })
  }

  for _ in 0..rng.below(7) {
    delay = (rng.below(5) - 1) * 1us
    marks = [Mark.delayed(delay), :latched_after(delay), :immediate, :latched, :blocks_reset]
    cause = pick(edit rng, declared)
    effect = pick(edit rng, draft.effects)
    draft.cells.push(cell(cause, effect, marks[rng.below(marks.size)]))
  }

  if rng.below(20) == 0 { draft.inputs.push(pick(edit rng, declared)) }
  if rng.below(20) == 0 { draft.effects.push(pick(edit rng, declared)) }
  draft
}

fn Draft.names(self) -> List<Text> { @inputs + @effects + @votes.map(vote => vote.name) }

fn Draft.times_declared(self, name: Str) -> Int { @names().count(each => each == name) }

fn Draft.times_marked(self, cause: Str, effect: Str) -> Int {
  @cells.count(cell => cell.cause == cause and cell.effect == effect)
}

fn Draft.has_vote(self, name: Str, is_wanted: fn(Vote) -> Bool) -> Bool {
  @votes.any(vote => vote.name == name and is_wanted(vote))
}

fn Draft.feeds(self, from: Str, to: Str) -> Bool {
  @times_marked(from, to) > 0 or @has_vote(to, vote => vote.members.has(from))
}

fn Draft.leads_to(self, from: Str, to: Str, steps: Int) -> Bool {
  steps > 0 and @names().any(next => {
    @feeds(from, next) and (next == to or @leads_to(next, to, steps - 1))
  })
}

fn Draft.protects_nothing(self, cell: Intersection) -> Bool {
  cell.mark is :blocks_reset and not @cells.any(other => {
    other.effect == cell.effect and other.mark is :latched | :latched_after(_)
  })
}

fn Draft.is_sound(self) -> Bool {
  @is_well_formed() and not @cells.any(cell => @protects_nothing(cell))
}

fn Draft.is_well_formed(self) -> Bool {
  names = @names()
  names.all(name => @times_declared(name) == 1 and not @leads_to(name, name, names.size))
    and @votes.all(vote => {
      1 <= vote.needed <= vote.members.size
        and vote.members.all(member => names.has(member) and times_listed(vote, member) == 1)
    })
    and @cells.all(cell => {
      @times_declared(cell.cause) == 1
        and @effects.has(cell.effect)
        and @times_marked(cell.cause, cell.effect) == 1
        and not has_negative_delay(cell)
    })
}

fn times_listed(vote: Vote, member: Str) -> Int { vote.members.count(each => each == member) }

fn has_negative_delay(cell: Intersection) -> Bool {
  cell.mark is :delayed(delay) | :latched_after(delay) and delay < 0s
}

fn Draft.has_fault(self, fault: MatrixError) -> Bool {
  match fault {
    :duplicate_name(name) => @times_declared(name) > 1
    :unknown_cause(name) => @cells.any(cell => cell.cause == name) and @times_declared(name) == 0
    :unknown_effect(name) => @cells.any(cell => cell.effect == name) and not @effects.has(name)
    :marked_twice(cell) => @times_marked(cell.cause, cell.effect) > 1
    :negative_delay(cell) => @cells.has(cell) and has_negative_delay(cell)
    :feedback(members) => not members.is_empty()
      and every index, effect in members { @feeds(members[(index + 1) % members.size], effect) }
    :unknown_member(member, name) =>
      @times_declared(member) == 0 and @has_vote(name, vote => vote.members.has(member))
    :repeated_member(member, name) => @has_vote(name, vote => times_listed(vote, member) > 1)
    :needed_out_of_range(name) =>
      @has_vote(name, vote => vote.needed < 1 or vote.needed > vote.members.size)
    :nothing_to_reset(cell) => @is_well_formed() and @cells.has(cell) and @protects_nothing(cell)
  }
}

test "a matrix is refused just when it has a fault, and the error names one" (seed: u64) {
  var rng = random.new(seed)
  for _ in 0..60 {
    draft = random_draft(edit rng)
    var panel = Panel.new(
      draft.inputs,
      draft.effects,
      draft.cells,
      at(0),
      draft.votes,
    ) catch fault {
      expect draft.has_fault(fault)
      continue
    }

    expect draft.is_sound()
    expect panel.in_force() == [] and panel.episodes() == [] and panel.bypasses() == []

    // Every name keeps its role, even one that's in no intersection.
    for effect in draft.effects { expect not panel.is_in_force(effect) }
    for input in draft.inputs { expect panel.set(at(0), input, true) succeeds }
  }
}
