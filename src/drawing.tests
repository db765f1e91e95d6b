import ./puzzle { Clue, Line }

const sample = Puzzle {
  size: 3,
  hints: [
    :clue(Clue { line: Line { direction: :row, index: 0 }, end: :start, count: 3 }),
    :clue(Clue { line: Line { direction: :row, index: 1 }, end: :finish, count: 2 }),
    :clue(Clue { line: Line { direction: :column, index: 2 }, end: :start, count: 1 }),
    :clue(Clue { line: Line { direction: :column, index: 0 }, end: :finish, count: 2 }),
    :given(Cell { row: 2, column: 1 }, 3),
  ],
}

test "each hint is drawn in its place" {
  expect unsolved(sample).lines() == [
    "            1",
    "  +---+---+---+",
    "3 |   |   |   |",
    "  +---+---+---+",
    "  |   |   |   | 2",
    "  +---+---+---+",
    "  |   | 3 |   |",
    "  +---+---+---+",
    "    2",
  ]
}

test "a solution fills every cell" {
  expect solved(sample, [[1, 2, 3], [3, 1, 2], [2, 3, 1]]).lines()[4] == "  | 3 | 1 | 2 | 2"
}
