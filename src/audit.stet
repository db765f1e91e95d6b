// Checks a finished puzzle before it's printed, without trusting the code that set it.
//
// It replays the explanation on marks of its own. No step may remove a height that a remaining
// ordering supports, so every solution fits the marks throughout. If those end on one grid, there's
// no other solution.
import ./heights { Heights, LineMarks }
import ./line_check
import ./pencil
import ./puzzle { Cell, Grid, GridSize, Height, Line, Position, Puzzle, max_size }
import ./solutions { is_solution }
import ./steps { Deduction, Guess, Step }

type Marks = [LineMarks; max_size]

spec fn fits(marks: Marks, grid: Grid) -> Bool {
  grid.size <= max_size and every row in 0..grid.size { line_check.fits(marks[row], grid[row]) }
}

// No solution that fitted the earlier marks has been lost.
spec fn keeps_solutions(shown: Puzzle, earlier: Marks, later: Marks) -> Bool {
  every grid: Grid {
    if is_solution(shown, grid) and fits(earlier, grid) { fits(later, grid) }
  }
}

spec fn fits_all_solutions(shown: Puzzle, marks: Marks) -> Bool {
  every grid: Grid {
    if is_solution(shown, grid) { fits(marks, grid) }
  }
}

// Every ordering that fitted the line's clues and marks before the deduction still fits after it.
spec fn spares_orderings(shown: Puzzle, deduction: Deduction) -> Bool {
  every towers: List<Height> {
    if line_check.remains(shown.size, shown.clues_of(deduction.line), deduction.before, towers) {
      line_check.fits(deduction.after, towers)
    }
  }
}

pub spec fn is_sound(shown: Puzzle, step: Step) -> Bool {
  match step {
    :deduce(deduction) => spares_orderings(shown, deduction)
    :guess(guess) => every deduction in guess.deductions { spares_orderings(shown, deduction) }
  }
}

spec fn has(marks: Marks, cell: Cell, height: Height) -> Bool {
  marks[cell.row][cell.column].has(height)
}

// These are the marks that a reader has after some steps.
spec fn are_left(shown: Puzzle, earlier: [Step], marks: Marks) -> Bool {
  every cell: Cell {
    every height: Height {
      has(marks, cell, height) == pencil.is_left(shown, earlier, cell, height)
    }
  }
}

spec fn has_line(marks: Marks, line: Line, quoted: LineMarks) -> Bool {
  every at: Position { quoted[at] == marks[line.cell(at).row][line.cell(at).column] }
}

pub fn passes(shown: Puzzle, solution: Grid, explanation: [Step]) -> Bool {
  claim if result { solutions.is_only_solution(shown, solution) }
  claim if result {
    every step in explanation { is_sound(shown, step) }
  }

  claim if result { pencil.is_unbroken(shown, explanation) }
  claim if result { pencil.finishes(shown, explanation, solution) }

  if not solutions.solves(shown, solution) { return false }
  var marks = starting_marks(shown)
  for done, step in explanation {
    invariant fits_all_solutions(shown, marks)
    invariant are_left(shown, explanation[..done], marks)
    invariant pencil.is_unbroken(shown, explanation[..done])

    if not replay(shown, proof_only(explanation[..done]), edit marks, step) { return false }
  }

  ends_on(shown.size, marks, solution)
}

fn starting_marks(shown: Puzzle) -> Marks {
  claim fits_all_solutions(shown, result)
  claim are_left(shown, [], result)

  var marks = [heights.no_marks; max_size]
  for row in 0..shown.size { marks[row] = heights.blank_line(shown.size) }

  // A solution's rows are orderings, so none of its towers is too tall for a blank line.
  prove every grid: Grid {
    if is_solution(shown, grid) {
      every index in 0..shown.size {
        puzzle.is_ordering(shown.size, Line { direction: :row, index }.towers(grid))
      }
    }
  }

  for done, hint in shown.hints {
    invariant every cell: Cell {
      every height: Height {
        has(marks, cell, height)
          == pencil.is_marked_at_first(Puzzle { ..shown, hints: shown.hints[..done] }, cell, height)
      }
    }

    if hint is :given(cell, height) {
      marks[cell.row][cell.column] = marks[cell.row][cell.column].within(Heights.only(height))
    }
  }

  marks
}

fn replay(shown: Puzzle, earlier: ProofOnly<[Step]>, edit marks: Marks, step: Step) -> Bool {
  proved require are_left(shown, earlier, marks)
  claim if result {
    is_sound(shown, step) and keeps_solutions(shown, old marks, marks)
  }

  claim if result { pencil.follows(shown, earlier, step) }
  claim if result {
    every cell: Cell {
      every height: Height {
        has(marks, cell, height)
          == (has(old marks, cell, height) and not pencil.crosses_out(step, cell, height))
      }
    }
  }

  match step {
    :deduce(deduction) => replay_deduction(shown, edit marks, deduction)
    :guess(guess) => replay_guess(shown, earlier, edit marks, guess)
  }
}

fn replay_deduction(shown: Puzzle, edit marks: Marks, deduction: Deduction) -> Bool {
  claim if result { spares_orderings(shown, deduction) }
  claim if result { keeps_solutions(shown, old marks, marks) }
  claim if result {
    has_line(old marks, deduction.line, deduction.before) and pencil.narrows(deduction)
  }

  claim if result {
    every cell: Cell {
      every height: Height {
        has(marks, cell, height)
          == (has(old marks, cell, height) and not pencil.removes(deduction, cell, height))
      }
    }
  }

  line = deduction.line
  if not only_crosses_out(deduction) { return false }
  if not is_sound_on_line(shown, marks, line, deduction.before, deduction.after) { return false }
  put_line(edit marks, line, deduction.after)
  prove keeps_solutions(shown, old marks, marks) by { cases line.direction }
  true
}

fn put_line(edit marks: Marks, line: Line, after: LineMarks) {
  claim every cell: Cell {
    marks[cell.row][cell.column]
      == if line.has(cell) {
        after[line.position_of(cell)]
      } else {
        (old marks)[cell.row][cell.column]
      }
  }

  match line.direction {
    :row => marks[line.index] = after
    :column => for row in 0..max_size { marks[row][line.index] = after[row] }
  }
}

fn only_crosses_out(deduction: Deduction) -> Bool {
  claim if result { pencil.narrows(deduction) }

  var added = Heights {}, removed = Heights {}
  for at in 0..max_size {
    added = added.union(deduction.after[at].without(deduction.before[at]))
    removed = removed.union(deduction.before[at].without(deduction.after[at]))
  }

  added.is_empty() and removed.lowest() is some(height) and removed.has(height)
}

fn replay_guess(
  shown: Puzzle,
  earlier: ProofOnly<[Step]>,
  edit marks: Marks,
  guess: Guess,
) -> Bool {
  proved require are_left(shown, earlier, marks)
  claim if result {
    every deduction in guess.deductions { spares_orderings(shown, deduction) }
  }

  claim if result { keeps_solutions(shown, old marks, marks) }
  claim if result { pencil.guess_follows(shown, earlier, guess) }
  claim if result {
    every cell: Cell {
      every height: Height {
        has(marks, cell, height)
          == (has(old marks, cell, height) and (cell != guess.cell or height != guess.height))
      }
    }
  }

  (place, guessed) = (guess.cell, Heights.only(guess.height))
  choices = marks[place.row][place.column]
  other = choices.without(guessed).lowest() else return false
  if choices != guessed.union(Heights.only(other)) { return false }
  prove other != guess.height
  prove every height: Height {
    has(marks, place, height) == (height == guess.height or height == other)
  }

  prove pencil.is_one_of_two(shown, earlier, place, guess.height)

  var supposed = copy marks
  supposed[place.row][place.column] = guessed
  spec at_guess = supposed
  for done, deduction in guess.deductions {
    invariant keeps_solutions(shown, at_guess, supposed)
    invariant every cell: Cell {
      every height: Height {
        has(supposed, cell, height)
          == (has(marks, cell, height) and pencil.outlasts(guess, done, cell, height))
      }
    }

    invariant every number, taken in guess.deductions[..done] {
      pencil.narrows(taken)
        and pencil.are_supposed(shown, earlier, guess, number, taken.line, taken.before)
    }

    if not replay_deduction(shown, edit supposed, deduction) { return false }
  }

  end = guess.dead_end
  if not is_sound_on_line(shown, supposed, end.line, end.marks, heights.no_marks) { return false }
  marks[place.row][place.column] = Heights.only(other)
  true
}

fn is_sound_on_line(
  shown: Puzzle,
  marks: Marks,
  line: Line,
  before: LineMarks,
  after: LineMarks,
) -> Bool {
  claim if result { has_line(marks, line, before) }
  claim if result {
    every towers: List<Height> {
      if line_check.remains(shown.size, shown.clues_of(line), before, towers) {
        line_check.fits(after, towers)
      }
    }
  }

  claim if result {
    line.index < shown.size and every grid: Grid {
      if is_solution(shown, grid) and fits(marks, grid) {
        line_check.fits(after, line.towers(grid))
      }
    }
  }

  if line.index >= shown.size { return false }
  for at in 0..max_size {
    cell = line.cell(at)
    if marks[cell.row][cell.column] != before[at] { return false }
  }

  line_check.keeps_orderings(shown.size, shown.clues_of(line), before, after)
}

fn ends_on(size: GridSize, marks: Marks, solution: Grid) -> Bool {
  proved require solutions.is_square(size, solution)
  claim if result {
    every row in 0..size {
      every column in 0..size { marks[row][column] == Heights.only(solution[row][column]) }
    }
  }

  for row in 0..size {
    for column in 0..size {
      if marks[row][column] != Heights.only(solution[row][column]) { return false }
    }
  }

  true
}
