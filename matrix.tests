test "effects keep their order, except that each comes after its causes" {
  matrix = Matrix.new(
    ["smoke"],
    ["lamp", "horn", "alarm", "fan"],
    [
      Intersection { cause: "alarm", effect: "horn", mark: :immediate },
      Intersection { cause: "smoke", effect: "alarm", mark: :latched },
    ],
  )

  expect matrix.names == ["smoke", "lamp", "alarm", "horn", "fan"]
  expect matrix.find("horn") == 3 and matrix.find("bell") is none
  expect matrix.columns[2] == [Link { cause: 0, mark: :latched }]
  expect matrix.columns[3] == [Link { cause: 2, mark: :immediate }]
}
