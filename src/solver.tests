import random
import ./difficulty { Difficulty }
import ./nine_solver { NineSolver }
import ./plain/board { Board }
import ./plain/catalog as plain_catalog
import ./plain/guessing
import ./plain/setter
import ./puzzle { Clue, GridSize, Line }
import ./small_solver { SmallSolver }
import ./squares

test "a line with too many orderings is left alone" {
  (max_orderings, expected) = each((1, "[1, 2, 3]"), (2, "[3]"))
  var solver = SmallSolver(4), memo = Memo(max_orderings, false, u64(0))
  line = Line { direction: :row, index: 0 }
  solver.add(:clue(Clue { line, end: :start, count: 2 }))
  solver.add(:given(line.cell(3), 4))
  expect solver.settle(edit memo)
  expect "{solver.marks(line.cell(0)).list()}" == expected
}

fn expect_same_marks<S: Solver>(solver: S, board: Board) {
  for place in 0..board.size * board.size {
    cell = Cell { row: place / board.size, column: place % board.size }
    expect solver.marks(cell) == board.marks(cell)
  }

  expect solver.is_full() == board.is_full()
}

fn follow_grid<S: Solver>(blank: S, size: GridSize, level: Difficulty) {
  catalog = plain_catalog.Catalog(size)
  var rng = random.new(size), solver = copy blank, solved = copy blank
  var memo = blank.new_memo(level.max_orderings(size), level.allows_guesses())
  var hints = puzzle.all_hints(squares.random_grid(size, edit rng))
  var board = Board(catalog, setter.max_orderings(level, size))
  for hint in hints { solved.add(hint) }
  rng.shuffle(edit hints)
  for hint in hints {
    solver.add(hint)
    board.add(catalog, hint)
    expect solver.settle(edit memo) and board.settle(catalog)
    if level.allows_guesses() {
      solver.rule_out_wrong_guesses(edit memo, solved)
      guessing.rule_out_wrong_guesses(edit board, catalog)
    }

    expect_same_marks(solver, board)
  }
}

test "as a grid's hints are added, a solver gets as far as the plain version at each level" {
  set_time_limit(120s)
  (size, level) = (each(1..=9), each(Difficulty.all))
  if size == 9 {
    follow_grid(NineSolver(), 9, level)
  } else {
    follow_grid(SmallSolver(size), size, level)
  }
}

fn follow_two_grids<S: Solver>(blank: S, size: GridSize, limit: Size?) {
  catalog = plain_catalog.Catalog(size)
  var rng = random.new(size), memo = blank.new_memo(limit, false)
  for _ in 0..5 {
    var hints = puzzle.all_hints(squares.random_grid(size, edit rng))
    hints.append(puzzle.all_hints(squares.random_grid(size, edit rng)))
    rng.shuffle(edit hints)
    var solver = copy blank, board = Board(catalog, limit else catalog.ordering_count)
    for hint in hints {
      solver.add(hint)
      board.add(catalog, hint)
      is_alive = board.settle(catalog)
      expect solver.settle(edit memo) == is_alive
      if not is_alive { break }
      expect_same_marks(solver, board)
    }
  }
}

test "two grids' hints reach a dead end when they do in the plain version" {
  size = each(2..=9)
  limit: Size? = each(none, 100)
  if size == 9 {
    follow_two_grids(NineSolver(), 9, limit)
  } else {
    follow_two_grids(SmallSolver(size), size, limit)
  }
}

test "two different clues at one end are a dead end" {
  var small = SmallSolver(4), nine = NineSolver()
  for count in [3, 2] {
    hint: Hint = :clue(Clue { line: Line { direction: :row, index: 0 }, end: :finish, count })
    small.add(hint)
    nine.add(hint)
  }

  limit: Size? = each(none, 100)
  var small_memo = small.new_memo(limit, false), nine_memo = nine.new_memo(limit, false)
  expect not small.settle(edit small_memo) and not nine.settle(edit nine_memo)
}
