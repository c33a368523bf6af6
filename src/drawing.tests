fn marks_of(text: Str) -> List<Mark> {
  rows = text.lines().map(row => Line { number: 7, text: row })
  read(Line { number: 6, text: "opening" }, rows, Floor { rows: 2, columns: 2 })
}

test "spots are numbered in reading order, and empty ones have no mark" {
  expect marks_of("1Mv .\n *<>   A") == [
    Mark { line: 7, spot: 0, name: "1M", facings: [:down] },
    Mark { line: 7, spot: 2, name: "*", facings: [:right, :left] },
    Mark { line: 7, spot: 3, name: "A", facings: [] },
  ]
}

test "the first row sets the floor's width" {
  expect measure([Line { number: 1, text: "A . B" }]) == Floor { rows: 1, columns: 3 }
  expect measure([]) == Floor { rows: 0, columns: 0 }
}

test "a drawing has to be the size of the floor" {
  expect marks_of("A B") fails Mistake { line: 6, message: "draw 2 rows, as the opening does" }
  expect marks_of("A B\nC") fails Mistake { line: 7, .. }
  expect marks_of("A B\nC D E") fails Mistake { line: 7, .. }
}

test "arrows come after a name" {
  expect marks_of("A B\nC {each("v", "^A", "AvB")}") fails Mistake { line: 7, .. }
}
