// Checks a finished puzzle before it's printed, without trusting the code that set it.
//
// It replays the explanation on marks of its own. No step may remove a height that a remaining
// ordering supports, so every solution fits the marks throughout. If those end on one grid, there's
// no other solution.
import ./heights { Heights, LineMarks }
import ./line_check
import ./puzzle { Grid, GridSize, Height, Line, Puzzle, max_size }
import ./solutions { is_solution }
import ./steps { Deduction, Guess, Step }

type Marks = [LineMarks; max_size]

spec fn fits(marks: Marks, grid: Grid) -> Bool {
  grid.size <= max_size and every row in 0..grid.size { line_check.fits(marks[row], grid[row]) }
}

// No solution that fitted the earlier marks has been lost.
spec fn keeps_solutions(shown: Puzzle, earlier: Marks, later: Marks) -> Bool {
  every grid: Grid {
    if is_solution(shown, grid) and fits(earlier, grid) { fits(later, grid) }
  }
}

spec fn fits_all_solutions(shown: Puzzle, marks: Marks) -> Bool {
  every grid: Grid {
    if is_solution(shown, grid) { fits(marks, grid) }
  }
}

// Every ordering that fitted the line's clues and marks before the deduction still fits after it.
spec fn spares_orderings(shown: Puzzle, deduction: Deduction) -> Bool {
  every towers: List<Height> {
    if line_check.remains(shown.size, shown.clues_of(deduction.line), deduction.before, towers) {
      line_check.fits(deduction.after, towers)
    }
  }
}

pub spec fn is_sound(shown: Puzzle, step: Step) -> Bool {
  match step {
    :deduce(deduction) => spares_orderings(shown, deduction)
    :guess(guess) => every deduction in guess.deductions { spares_orderings(shown, deduction) }
  }
}

pub fn passes(shown: Puzzle, solution: Grid, explanation: [Step]) -> Bool {
  claim if result { solutions.is_only_solution(shown, solution) }
  claim if result {
    every step in explanation { is_sound(shown, step) }
  }

  if not solutions.solves(shown, solution) { return false }
  var marks = starting_marks(shown)
  for step in explanation {
    invariant fits_all_solutions(shown, marks)

    holds = match step {
      :deduce(deduction) => replay_deduction(shown, edit marks, deduction)
      :guess(guess) => replay_guess(shown, edit marks, guess)
    }

    if not holds { return false }
  }

  ends_on(shown.size, marks, solution)
}

fn starting_marks(shown: Puzzle) -> Marks {
  claim fits_all_solutions(shown, result)

  var marks = [heights.blank_line(shown.size); max_size]

  // A solution's rows are orderings, so none of its towers is too tall for a blank line.
  prove every grid: Grid {
    if is_solution(shown, grid) {
      every index in 0..shown.size {
        puzzle.is_ordering(shown.size, Line { direction: :row, index }.towers(grid))
      }
    }
  }

  for hint in shown.hints {
    if hint is :given(cell, height) { marks[cell.row][cell.column] = Heights.only(height) }
  }

  marks
}

fn replay_deduction(shown: Puzzle, edit marks: Marks, deduction: Deduction) -> Bool {
  claim if result { spares_orderings(shown, deduction) }
  claim if result { keeps_solutions(shown, old marks, marks) }

  line = deduction.line
  if not is_sound_on_line(shown, marks, line, deduction.before, deduction.after) { return false }
  for at in 0..shown.size {
    cell = line.cell(at)
    marks[cell.row][cell.column] = deduction.after[at]
  }

  true
}

fn replay_guess(shown: Puzzle, edit marks: Marks, guess: Guess) -> Bool {
  claim if result {
    every deduction in guess.deductions { spares_orderings(shown, deduction) }
  }

  claim if result { keeps_solutions(shown, old marks, marks) }

  (cell, guessed) = (guess.cell, Heights.only(guess.height))
  var supposed = copy marks
  supposed[cell.row][cell.column] = guessed
  spec at_guess = supposed
  for deduction in guess.deductions {
    invariant keeps_solutions(shown, at_guess, supposed)

    if not replay_deduction(shown, edit supposed, deduction) { return false }
  }

  end = guess.dead_end
  if not is_sound_on_line(shown, supposed, end.line, end.marks, heights.no_marks) { return false }
  marks[cell.row][cell.column] = marks[cell.row][cell.column].without(guessed)
  true
}

fn is_sound_on_line(
  shown: Puzzle,
  marks: Marks,
  line: Line,
  before: LineMarks,
  after: LineMarks,
) -> Bool {
  claim if result {
    line.index < shown.size and every grid: Grid {
      if is_solution(shown, grid) and fits(marks, grid) {
        line_check.fits(after, line.towers(grid))
      }
    }
  }

  if line.index >= shown.size { return false }
  for at in 0..shown.size {
    cell = line.cell(at)
    if marks[cell.row][cell.column] != before[at] { return false }
  }

  line_check.keeps_orderings(shown.size, shown.clues_of(line), before, after)
}

fn ends_on(size: GridSize, marks: Marks, solution: Grid) -> Bool {
  proved require solutions.is_square(size, solution)
  claim if result {
    every row in 0..size {
      every column in 0..size { marks[row][column] == Heights.only(solution[row][column]) }
    }
  }

  for row in 0..size {
    for column in 0..size {
      if marks[row][column] != Heights.only(solution[row][column]) { return false }
    }
  }

  true
}
