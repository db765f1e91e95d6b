import random
import ./difficulty { Difficulty }
import ./plain/board { Board }
import ./plain/catalog as plain_catalog
import ./plain/guessing
import ./plain/setter
import ./puzzle { Clue, Line }
import ./squares

test "a line with too many orderings is left alone" {
  (max_orderings, expected) = each((1, "[1, 2, 3]"), (2, "[3]"))
  var solver = Solver(4, max_orderings)
  line = Line { direction: :row, index: 0 }
  solver.add(:clue(Clue { line, end: :start, count: 2 }))
  solver.add(:given(line.cell(3), 4))
  expect solver.settle()
  expect "{solver.marks(line.cell(0)).list()}" == expected
}

test "as a grid's hints are added, it gets as far as the plain version at each level" {
  set_time_limit(120s)
  catalog = plain_catalog.Catalog(each(1..=9))
  (size, level) = (catalog.size, each(Difficulty.all))
  var rng = random.new(size)
  solution = squares.random_grid(size, edit rng)
  var hints = puzzle.all_hints(solution), solver = Solver(size, level.max_orderings(size))
  var board = Board(catalog, setter.max_orderings(level, size))
  rng.shuffle(edit hints)
  for hint in hints {
    solver.add(hint)
    board.add(catalog, hint)
    expect solver.settle() and board.settle(catalog)
    if level.allows_guesses() {
      solver.rule_out_wrong_guesses(solved_marks(solution))
      guessing.rule_out_wrong_guesses(edit board, catalog)
    }

    for place in 0..size * size {
      cell = Cell { row: place / size, column: place % size }
      expect solver.marks(cell) == board.marks(cell)
    }
  }
}

test "two different clues at one end are a dead end" {
  var solver = Solver(each(4, 9), none)
  line = Line { direction: :row, index: 0 }
  for count in [3, 2] { solver.add(:clue(Clue { line, end: :finish, count })) }
  expect not solver.settle()
}
