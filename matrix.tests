fn cell(cause: Str, effect: Str, mark: Mark = :immediate) -> Intersection {
  Intersection { cause, effect, mark }
}

test "effects keep their order, except that each comes after its causes" {
  matrix = Matrix.new(
    ["smoke"],
    ["lamp", "horn", "alarm", "fan"],
    [cell("alarm", "horn"), cell("smoke", "alarm", :latched)],
  )

  expect matrix.names == ["smoke", "lamp", "alarm", "horn", "fan"]
  expect matrix.find("horn") == 3 and matrix.find("bell") is none
  expect matrix.columns[2] == [Link { cause: 0, mark: :latched }]
  expect matrix.columns[3] == [Link { cause: 2, mark: :immediate }]
}

test "a name means one thing" {
  expect Matrix.new(["a", "a"], [], []) fails :duplicate_name("a")
  expect Matrix.new([], ["x", "x"], []) fails :duplicate_name("x")
  expect Matrix.new(["a"], ["a"], []) fails :duplicate_name("a")
}

test "a misspelled name is refused, and so is an input in place of an effect" {
  expect Matrix.new(["a"], ["x"], [cell("b", "x")]) fails :unknown_cause("b")
  expect Matrix.new(["a"], ["x"], [cell("a", "y")]) fails :unknown_effect("y")
  expect Matrix.new(["a"], ["x"], [cell("x", "a")]) fails :unknown_effect("a")
}

test "an intersection has one mark, and no negative delay" {
  twice = [cell("a", "x"), cell("a", "x", :latched)]
  expect Matrix.new(["a"], ["x"], twice) fails :marked_twice(_)
  expect Matrix.new(["a"], ["x"], [cell("a", "x", :delayed(-1us))]) fails :negative_delay(_)
}

test "a loop is refused, with its members" {
  expect Matrix.new([], ["x"], [cell("x", "x")]) fails :feedback(["x"])

  cells = [cell("x", "w"), cell("x", "y"), cell("y", "z", :delayed(1s)), cell("z", "x", :latched)]
  expect Matrix.new([], ["w", "x", "y", "z"], cells) fails :feedback(["x", "z", "y"])
}

expect "{MatrixError.feedback(["x", "y"])}" == "these effects cause each other in a loop: x, y"

expect "{MatrixError.nothing_to_reset(cell("door", "stop", :blocks_reset))}"
  == "door is marked to block a reset of stop, which nothing latches"
