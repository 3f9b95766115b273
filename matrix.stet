// The grid of causes and effects, checked and put in the order in which it's evaluated.
//
// Inputs, effects and votes are all *signals*, and each has a number. The inputs come first, and
// every other signal comes after all of its causes. A vote has a column as an effect does, in which
// its members are immediate causes.

import graph

// How a cause acts on an effect.
pub type Mark =
  | immediate                // The effect is on while the cause is.
  | delayed(Duration)        // The same, once the cause has been on for this long without a break.
  | latched                  // The effect comes on with the cause, and stays on until it's reset.
  | latched_after(Duration)  // The same, once the cause has been on for this long without a break.
  | blocks_reset             // The cause never trips the effect, but has to be clear for a reset.

// A marked cell of the grid. Its cause is an input, a vote or another effect.
pub data Intersection { cause: Text, effect: Text, mark: Mark }

// A cause that's on while enough of its members count. A member is an input, an effect or another
// vote, and counts while it's on and isn't bypassed in this vote.
pub data Vote { name: Text, members: List<Text>, needed: Int }

pub type MatrixError =
  | duplicate_name(Text)
  | unknown_cause(Text)
  | unknown_effect(Text)
  | marked_twice(Intersection)
  | negative_delay(Intersection)
  | feedback(List<Text>)         // Each of these is caused by the next, and the last by the first.
  | unknown_member(Text, Text)   // A member and its vote.
  | repeated_member(Text, Text)  // The same.
  | needed_out_of_range(Text)

pub MatrixError is Shown {
  fn text(self) -> Text {
    match self {
      :duplicate_name(name) => "{name} is declared twice"
      :unknown_cause(name) => "the cause {name} isn't a declared input or effect"
      :unknown_effect(name) => "{name} isn't a declared effect"
      :marked_twice(cell) => "{cell.cause} is marked twice against {cell.effect}"
      :negative_delay(cell) => "the delay from {cell.cause} to {cell.effect} is negative"
      :feedback(effects) => "these effects cause each other in a loop: {effects.join(", ")}"
      :unknown_member(member, vote) => "{member}, a member of {vote}, isn't declared"
      :repeated_member(member, vote) => "{member} is a member of {vote} twice"
      :needed_out_of_range(vote) =>
        "{vote} has to need at least one member, and no more than it has"
    }
  }
}

// An intersection in an effect's column, or a member in a vote's, with its cause as a number.
pub data Link { cause: Size, mark: Mark }

pub type Matrix {
  pub readonly names: List<Text>,
  pub readonly input_count: Size,
  pub readonly columns: List<List<Link>>,  // Each signal has one, and an input's is empty.
  pub readonly needs: List<Size?>,  // The number that a vote needs, and none for other signals.
  numbers: Map<Text, Size>,
} where input_count <= names.size and columns.size == names.size and needs.size == names.size
  claim every effect, column in @columns {
    every link in column { link.cause < effect }
  }
  claim every name, number in @numbers { number < @names.size and @names[number] == name }
  claim every number, name in @names { @numbers.get(name) == number }
  claim every input in 0..@input_count { @columns[input].is_empty() }

pub fn Matrix.new(
  inputs: [Text],
  effects: [Text],
  intersections: [Intersection],
  votes: [Vote] = [],
) -> Matrix {
  claim if succeeds { result.is_made_of(inputs, effects, intersections) }

  derived = effects + votes.map(vote => vote.name)
  check_names(inputs + derived)
  declared = Set.of(inputs + derived)
  check_intersections(declared, Set.of(effects), intersections)
  for vote in votes { check_vote(declared, vote) }

  prove every index, input in inputs { not effects.has(input) } by {
    prove every at, effect in effects {
      (inputs + effects)[inputs.size + at] == effect
        and (inputs + effects)[..inputs.size + at][index] == input
    }
  }

  prove every cell in intersections { not inputs.has(cell.effect) }

  order = causes_first(derived, intersections, votes)
  names = inputs + order
  var numbers = Map<Text, Size>()
  for number, name in names { numbers[name] = number }

  prove names[..inputs.size] == inputs
  prove every name, number in numbers { number < names.size and names[number] == name }
  var columns = List.filled(names.size, List<Link>())
  for done, cell in intersections {
    invariant has_cells(names, columns, intersections[..done])
    invariant every input in 0..inputs.size { columns[input].is_empty() }

    cause = numbers.get(cell.cause) else panic("every cause was checked")
    effect = numbers.get(cell.effect) else panic("every effect was checked")
    columns[effect].push(Link { cause, mark: cell.mark })
  }

  var needs = List.filled<Size?>(names.size, none)
  for vote in votes {
    number = numbers.get(vote.name) else panic("every vote was sorted")
    needs[number] = vote.needed
    columns[number] = vote.members.map(member => Link {
      cause: numbers.get(member) else panic("every member was checked"),
      mark: :immediate,
    })
  }

  // The sort comes with no proof, so its answer is checked.
  is_numbered = every number, name in names { numbers.get(name) == number }
  is_sorted = every effect, column in columns { column.all(link => link.cause < effect) }
  if not is_numbered or not is_sorted or Set.of(order) != Set.of(derived) {
    panic("the sort gives each effect and vote once, after its causes")
  }

  prove names[inputs.size..] == order
  Matrix { names, input_count: inputs.size, columns, needs, numbers }
}

pub fn Matrix.find(self, name: Str) -> Size? {
  claim if result is some(number) { number < @names.size and @names[number] == name }
  claim every number, each in @names { (each == name) == (result == number) }

  try @numbers.get(name)
}

pub fn Matrix.find_input(self, name: Str) -> Size? {
  claim result == if @names[..@input_count].has(name) { @find(name) } else { none }

  number = try @find(name)
  if number < @input_count { number } else { none }
}

pub fn Matrix.find_effect(self, name: Str) -> Size? {
  claim result == if @names[@input_count..].has(name) { @find(name) } else { none }

  number = try @find(name)
  if number >= @input_count and not @is_vote(number) { number } else { none }
}

pub fn Matrix.find_vote(self, name: Str) -> Size? {
  number = try @find(name)
  if @is_vote(number) { number } else { none }
}

pub fn Matrix.is_vote(self, number: Size) -> Bool {
  require number < @names.size

  @needs[number] is not none
}

// How many of its causes it takes to turn a signal on. For an effect, any one is enough.
pub fn Matrix.needed(self, number: Size) -> Size {
  require number < @names.size

  @needs[number] else 1
}

fn check_names(names: [Text]) {
  claim if succeeds {
    every index, name in names { not names[..index].has(name) }
  }

  var seen = Set<Text>()
  for name in names {
    if seen.has(name) { fail MatrixError.duplicate_name(name) }
    seen.add(name)
  }
}

fn check_intersections(declared: Set<Text>, effects: Set<Text>, intersections: [Intersection]) {
  claim if succeeds {
    every cell in intersections { effects.has(cell.effect) }
  }

  var marked = Set<(Text, Text)>()
  for cell in intersections {
    if not declared.has(cell.cause) { fail MatrixError.unknown_cause(cell.cause) }
    if not effects.has(cell.effect) { fail MatrixError.unknown_effect(cell.effect) }
    if cell.mark is :delayed(delay) | :latched_after(delay) and delay < 0s {
      fail MatrixError.negative_delay(cell)
    }

    if marked.has((cell.cause, cell.effect)) { fail MatrixError.marked_twice(cell) }
    marked.add((cell.cause, cell.effect))
  }
}

fn check_vote(declared: Set<Text>, vote: Vote) {
  var seen = Set<Text>()
  for member in vote.members {
    if not declared.has(member) { fail MatrixError.unknown_member(member, vote.name) }
    if seen.has(member) { fail MatrixError.repeated_member(member, vote.name) }
    seen.add(member)
  }

  if not 1 <= vote.needed <= vote.members.size { fail MatrixError.needed_out_of_range(vote.name) }
}

// A loop is refused because it would hold itself on, and could block its own reset for good.
fn causes_first(derived: [Text], intersections: [Intersection], votes: [Vote]) -> List<Text> {
  edges = intersections.map(cell => (cell.effect, cell.cause))
    + votes.flat_map(vote => vote.members.map(member => (vote.name, member)))
  sortable = Set.of(derived)
  match graph.dependency_order(derived, edges.filter(((_, cause)) => sortable.has(cause))) {
    :sorted(order) => order
    :cycle(members) => fail MatrixError.feedback(members)
  }
}

// The claims are written in these terms, which are never compiled.

pub spec fn Matrix.number_of(self, name: Str) -> Size { @numbers.get(name) else @names.size }

// The matrix has just the names and the intersections that were given, with their marks unchanged.
pub spec fn Matrix.is_made_of(
  self,
  inputs: [Text],
  effects: [Text],
  intersections: [Intersection],
) -> Bool {
  @names[..@input_count] == inputs
    and (every name: Text { @names[@input_count..].has(name) == effects.has(name) })
    and has_cells(@names, @columns, intersections)
}

spec fn has_cells(names: [Text], columns: [List<Link>], cells: [Intersection]) -> Bool {
  (every cell in cells {
    any effect, column in columns {
      any link in column { stands_for(names, effect, link, cell) }
    }
  })
    and every effect, column in columns {
      every link in column {
        any cell in cells { stands_for(names, effect, link, cell) }
      }
    }
}

spec fn stands_for(names: [Text], effect: Size, link: Link, cell: Intersection) -> Bool {
  link.cause < names.size
    and effect < names.size
    and names[link.cause] == cell.cause
    and names[effect] == cell.effect
    and link.mark == cell.mark
}
