// The grid of causes and effects, checked and put in the order in which it's evaluated.
//
// Inputs, effects and votes are all *signals*, and each has a number. Effects and votes are also
// *targets*, since other signals drive them. The inputs come first, and each target comes after all
// of its causes. A vote has a column as an effect does, in which its members are immediate causes.

import graph

// How a cause acts on an effect.
pub type Mark =
  | immediate                // The effect is on while the cause is.
  | delayed(Duration)        // The same, once the cause has been on for this long without a break.
  | latched                  // The effect comes on with the cause, and stays on until it's reset.
  | latched_after(Duration)  // The same, once the cause has been on for this long without a break.
  | blocks_reset             // The cause never trips the effect, but has to be clear for a reset.

// A marked cell of the grid. Its cause is an input, a vote or another effect.
pub data Intersection { cause: Text, effect: Text, mark: Mark }

// A cause that's on while enough of its members count. A member is an input, an effect or another
// vote, and counts while it's on and isn't bypassed in this vote.
pub data Vote { name: Text, members: List<Text>, needed: Int }

pub type MatrixError =
  | duplicate_name(Text)
  | unknown_cause(Text)
  | unknown_effect(Text)
  | marked_twice(Intersection)
  | negative_delay(Intersection)
  | feedback(List<Text>)         // Each of these is caused by the next, and the last by the first.
  | unknown_member(Text, Text)   // A member and its vote.
  | repeated_member(Text, Text)  // The same.
  | needed_out_of_range(Text)
  | nothing_to_reset(Intersection)  // It blocks a reset, but no mark latches its effect.

pub MatrixError is Shown {
  fn text(self) -> Text {
    match self {
      :duplicate_name(name) => "{name} is declared twice"
      :unknown_cause(name) => "the cause {name} isn't a declared input or effect"
      :unknown_effect(name) => "{name} isn't a declared effect"
      :marked_twice(cell) => "{cell.cause} is marked twice against {cell.effect}"
      :negative_delay(cell) => "the delay from {cell.cause} to {cell.effect} is negative"
      :feedback(names) => "these effects cause each other in a loop: {names.join(", ")}"
      :unknown_member(member, vote) => "{member}, a member of {vote}, isn't declared"
      :repeated_member(member, vote) => "{member} is a member of {vote} twice"
      :needed_out_of_range(vote) =>
        "{vote} has to need at least one member, and no more than it has"
      :nothing_to_reset(cell) =>
        "{cell.cause} is marked to block a reset of {cell.effect}, which nothing latches"
    }
  }
}

// An intersection in an effect's column, or a member in a vote's, with its cause as a number.
pub data Link { cause: Size, mark: Mark }

pub type Matrix {
  pub readonly names: List<Text>,
  pub readonly input_count: Size,
  pub readonly columns: List<List<Link>>,  // Each signal has one, and an input's is empty.
  pub readonly needs: List<Size?>,  // The number that a vote needs, and none for other signals.
  numbers: Map<Text, Size>,
} where input_count <= names.size and columns.size == names.size and needs.size == names.size
  claim every target, column in @columns {
    every link in column { link.cause < target }
  }
  claim every name, number in @numbers { number < @names.size and @names[number] == name }
  claim every number, name in @names { @numbers.get(name) == number }
  claim every input in 0..@input_count { @columns[input].is_empty() and @needs[input] is none }
  claim every vote, column in @columns {
    if @needs[vote] is some(needed) { is_sound_vote(column, needed) }
  }
  // Every mark that blocks a reset is against an effect that can latch.
  claim every column in @columns { has_latch_to_block(column) }

pub fn Matrix.new(
  inputs: [Text],
  effects: [Text],
  intersections: [Intersection],
  votes: [Vote] = [],
) -> Matrix {
  claim if succeeds { result.is_made_of(inputs, effects, intersections, votes) }

  spec vote_names = votes.map(vote => vote.name)
  targets = effects + votes.map(vote => vote.name)
  check_names(inputs + targets)
  declared = Set.of(inputs + targets)
  check_intersections(declared, Set.of(effects), intersections)
  for vote in votes { check_vote(declared, vote) }

  proof parts_differ(inputs, targets)
  proof parts_differ(effects, vote_names)
  prove every cell in intersections { targets.has(cell.effect) and not inputs.has(cell.effect) }

  order = causes_first(targets, intersections, votes)
  names = inputs + order
  var numbers = Map<Text, Size>()
  for number, name in names { numbers[name] = number }

  prove names[..inputs.size] == inputs
  prove every name, number in numbers { number < names.size and names[number] == name }
  var columns = List.filled(names.size, List<Link>()), needs = List.filled<Size?>(names.size, none)
  for done, cell in intersections {
    invariant has_cells(names, columns, needs, intersections[..done])
    invariant every input in 0..inputs.size { columns[input].is_empty() }

    cause = numbers.get(cell.cause) else panic("every cause was checked")
    effect = numbers.get(cell.effect) else panic("every effect was checked")
    columns[effect].push(Link { cause, mark: cell.mark })
  }

  spec marked = columns
  add_votes(edit columns, edit needs, names, numbers, votes)

  // The sort comes with no proof, so its answer is checked.
  is_numbered = every number, name in names { numbers.get(name) == number }
  is_sorted = every target, column in columns { column.all(link => link.cause < target) }
  if not is_numbered or not is_sorted or Set.of(order) != Set.of(targets) {
    panic("the sort gives each effect and vote once, after its causes")
  }

  // This comes last, so that any other fault is the one that's named.
  check_reset_marks(names, columns)

  prove names[inputs.size..] == order
  prove every name in order { targets.has(name) }
  prove every name in targets { order.has(name) }
  prove every number, name in names {
    if number >= inputs.size { effects.has(name) == (needs[number] is none) }
  } by {
    prove order.has(name) and numbers.get(name) == number
    prove effects.has(name) != vote_names.has(name)
    prove every vote in votes {
      if vote.name == name { needs[number] is not none }
    }
  }

  prove has_cells(names, columns, needs, intersections) by {
    prove every number, name in names {
      if effects.has(name) { columns[number] == marked[number] }
    }
  }

  matrix = Matrix { names, input_count: inputs.size, columns, needs, numbers }
  prove every name: Text {
    matrix.is_effect(matrix.number_of(name)) == effects.has(name)
  }

  prove every vote in votes { matrix.has_vote(vote) }
  matrix
}

// Fills in each vote's column, and the number that it needs.
fn add_votes(
  edit columns: List<List<Link>>,
  edit needs: List<Size?>,
  names: [Text],
  numbers: Map<Text, Size>,
  votes: [Vote],
) {
  proved require columns.size == names.size and needs.size == names.size
  proved require every name, number in numbers { number < names.size and names[number] == name }
  proved require every need in needs { need is none }
  proved require are_distinct(votes.map(vote => vote.name))
  proved require every vote in votes { 1 <= vote.needed <= vote.members.size }
  claim columns.size == names.size and needs.size == names.size
  claim every number, name in names {
    match needs[number] {
      none => columns[number] == (old columns)[number]
      some(needed) => is_sound_vote(columns[number], needed)
        and any vote in votes { vote.name == name }
    }
  }

  claim every vote in votes {
    numbers.get(vote.name) is some(number)
      and needs[number] == vote.needed
      and has_members(names, columns[number], vote.members)
  }

  for vote in votes {
    number = numbers.get(vote.name) else panic("every vote was sorted")
    needs[number] = vote.needed
    columns[number] = vote.members.map(member => Link {
      cause: numbers.get(member) else panic("every member was checked"),
      mark: :immediate,
    })
  }
}

pub fn Matrix.find(self, name: Str) -> Size? {
  claim if result is some(number) { number < @names.size and @names[number] == name }
  claim every number, each in @names { (each == name) == (result == number) }

  try @numbers.get(name)
}

pub fn Matrix.find_input(self, name: Str) -> Size? {
  claim result == if @names[..@input_count].has(name) { @find(name) } else { none }

  number = try @find(name)
  if number < @input_count { number } else { none }
}

pub fn Matrix.find_effect(self, name: Str) -> Size? {
  claim result == if @is_effect(@number_of(name)) { @find(name) } else { none }

  number = try @find(name)
  if number >= @input_count and not @is_vote(number) { number } else { none }
}

pub fn Matrix.find_vote(self, name: Str) -> Size? {
  claim result == if @needed_by(@number_of(name)) is not none { @find(name) } else { none }

  number = try @find(name)
  if @is_vote(number) { number } else { none }
}

pub fn Matrix.is_vote(self, number: Size) -> Bool {
  require number < @names.size

  @needs[number] is not none
}

// How many of its causes it takes to turn a signal on. For an effect, any one is enough.
pub fn Matrix.needed(self, number: Size) -> Size {
  require number < @names.size

  @needs[number] else 1
}

fn check_names(names: [Text]) {
  claim if succeeds { are_distinct(names) }

  var seen = Set<Text>()
  for name in names {
    if seen.has(name) { fail MatrixError.duplicate_name(name) }
    seen.add(name)
  }
}

fn check_intersections(declared: Set<Text>, effects: Set<Text>, intersections: [Intersection]) {
  claim if succeeds {
    every cell in intersections { effects.has(cell.effect) }
  }

  var marked = Set<(Text, Text)>()
  for cell in intersections {
    if not declared.has(cell.cause) { fail MatrixError.unknown_cause(cell.cause) }
    if not effects.has(cell.effect) { fail MatrixError.unknown_effect(cell.effect) }
    if cell.mark is :delayed(delay) | :latched_after(delay) and delay < 0s {
      fail MatrixError.negative_delay(cell)
    }

    if marked.has((cell.cause, cell.effect)) { fail MatrixError.marked_twice(cell) }
    marked.add((cell.cause, cell.effect))
  }
}

fn check_vote(declared: Set<Text>, vote: Vote) {
  claim if succeeds {
    are_distinct(vote.members) and 1 <= vote.needed <= vote.members.size
  }

  var seen = Set<Text>()
  for member in vote.members {
    if not declared.has(member) { fail MatrixError.unknown_member(member, vote.name) }
    if seen.has(member) { fail MatrixError.repeated_member(member, vote.name) }
    seen.add(member)
  }

  if not 1 <= vote.needed <= vote.members.size { fail MatrixError.needed_out_of_range(vote.name) }
}

// An effect with no latch goes off without a reset, so a mark that blocks one would protect
// nothing.
fn check_reset_marks(names: [Text], columns: [List<Link>]) {
  proved require columns.size == names.size
  proved require every target, column in columns {
    every link in column { link.cause < target }
  }

  claim succeeds == every column in columns { has_latch_to_block(column) }

  for effect, column in columns {
    link = column.first_where(link => link.mark is :blocks_reset) else continue
    if column.any(other => other.mark is :latched | :latched_after(_)) { continue }
    cell = Intersection { cause: names[link.cause], effect: names[effect], mark: link.mark }
    fail MatrixError.nothing_to_reset(cell)
  }
}

// A loop is refused because it would hold itself on, and could block its own reset for good.
fn causes_first(targets: [Text], intersections: [Intersection], votes: [Vote]) -> List<Text> {
  edges = intersections.map(cell => (cell.effect, cell.cause))
    + votes.flat_map(vote => vote.members.map(member => (vote.name, member)))
  sortable = Set.of(targets)
  match graph.dependency_order(targets, edges.filter(((_, cause)) => sortable.has(cause))) {
    :sorted(order) => order
    :cycle(members) => fail MatrixError.feedback(members)
  }
}

// The claims are written in these terms, which are never compiled.

pub spec fn Matrix.number_of(self, name: Str) -> Size { @numbers.get(name) else @names.size }

// The number that a vote needs, or none for any other number.
pub spec fn Matrix.needed_by(self, number: Size) -> Size? {
  if number < @needs.size { @needs[number] } else { none }
}

pub spec fn Matrix.is_effect(self, number: Size) -> Bool {
  @input_count <= number < @names.size and @needs[number] is none
}

// The matrix has just the names, intersections and votes that were given, all unchanged.
pub spec fn Matrix.is_made_of(
  self,
  inputs: [Text],
  effects: [Text],
  intersections: [Intersection],
  votes: [Vote],
) -> Bool {
  @names[..@input_count] == inputs
    and (every name: Text { @is_effect(@number_of(name)) == effects.has(name) })
    and (every number, name in @names {
      if @needs[number] is not none {
        any vote in votes { vote.name == name }
      }
    })
    and (every vote in votes { @has_vote(vote) })
    and has_cells(@names, @columns, @needs, intersections)
}

spec fn Matrix.has_vote(self, vote: Vote) -> Bool {
  number = @number_of(vote.name)
  @needed_by(number) == vote.needed
    and has_members(@names, @columns[number], vote.members)
    and are_distinct(vote.members)
}

spec fn are_distinct(names: [Text]) -> Bool {
  every index, name in names {
    every earlier in 0..index { names[earlier] != name }
  }
}

// A vote has enough members, and each counts as soon as it's on.
spec fn is_sound_vote(column: [Link], needed: Size) -> Bool {
  1 <= needed <= column.size and every link in column { link.mark is :immediate }
}

spec fn has_latch_to_block(column: [Link]) -> Bool {
  opaque
  if column.any(link => link.mark is :blocks_reset) {
    column.any(link => link.mark is :latched | :latched_after(_))
  }
}

spec fn has_members(names: [Text], column: [Link], members: [Text]) -> Bool {
  column.size == members.size
    and every index, link in column { names.get(link.cause) == members[index] }
}

spec fn has_cells(
  names: [Text],
  columns: [List<Link>],
  needs: [Size?],
  cells: [Intersection],
) -> Bool {
  (every cell in cells {
    any effect, column in columns {
      any link in column { stands_for(names, effect, link, cell) }
    }
  })
    and every effect, column in columns {
      if effect < needs.size and needs[effect] is none {
        every link in column {
          any cell in cells { stands_for(names, effect, link, cell) }
        }
      }
    }
}

spec fn stands_for(names: [Text], effect: Size, link: Link, cell: Intersection) -> Bool {
  link.cause < names.size
    and effect < names.size
    and names[link.cause] == cell.cause
    and names[effect] == cell.effect
    and link.mark == cell.mark
}

proof fn parts_differ(first: [Text], second: [Text]) {
  require are_distinct(first + second)
  claim are_distinct(second) and every name in first { not second.has(name) }
}
