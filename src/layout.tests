import random
import ./puzzle { Cell, Clue, GridSize, Hint, Line, all_hints }
import ./squares

fn Layout.text(self) -> Text {
  @rows[..@side].map(row => row[..@side].map(digit => "{digit}").join("")).join("/")
}

test "a square has eight turns and mirrors" {
  images = of_solution([[1, 2], [3, 4]]).images()
  expect images.map(image => image.text()).sorted()
    == ["12/34", "13/24", "21/43", "24/13", "31/42", "34/12", "42/31", "43/21"]
}

test "a puzzle's clues go around its given towers, in whatever order they're listed" {
  hints: List<Hint> = [
    :clue(Clue { line: Line { direction: :row, index: 0 }, end: :start, count: 3 }),
    :clue(Clue { line: Line { direction: :row, index: 1 }, end: :finish, count: 2 }),
    :clue(Clue { line: Line { direction: :column, index: 2 }, end: :start, count: 1 }),
    :clue(Clue { line: Line { direction: :column, index: 0 }, end: :finish, count: 2 }),
    :given(Cell { row: 2, column: 1 }, 3),
  ]

  expect of_puzzle(Puzzle { size: 3, hints: each(hints, hints.reversed()) }).text()
    == "00010/30000/00002/00300/02000"
}

test "puzzles of two sizes differ, even with the same hints" {
  hints: List<Hint> = [:given(Cell { row: 0, column: 0 }, 1)]
  larger = of_puzzle(Puzzle { size: 3, hints })
  expect not of_puzzle(Puzzle { size: 2, hints }).images().has(larger)
}

test "the clues move to where they're true of the moved towers" (
  size: GridSize,
  seed: Int,
  symmetry: Symmetry,
) {
  var rng = random.new(seed)
  solution = squares.random_grid(size, edit rng)
  towers = of_solution(solution).moved(symmetry).rows
  moved: Grid = towers[..size].map(row => row[..size].map(tower => Int(tower)))
  expect of_puzzle(Puzzle { size, hints: all_hints(solution) }).moved(symmetry)
    == of_puzzle(Puzzle { size, hints: all_hints(moved) })
}
