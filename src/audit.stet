// Checks a finished puzzle before it's printed, without trusting the code that set it.
//
// It replays the explanation on marks of its own. No deduction may remove a height that a remaining
// ordering supports, and a guess only removes one that leads to a dead end. So every solution fits
// the marks throughout, and if those end on one grid, there's no other solution.
import ./heights { Heights, LineMarks }
import ./line_check
import ./pencil
import ./puzzle { Cell, Grid, GridSize, Height, Line, Position, Puzzle, max_size }
import ./reasons
import ./solutions { is_solution }
import ./steps { DeadEnd, Deduction, Guess, Step }

type GridMarks = [LineMarks; max_size]  // a row at a time

spec fn fits(marks: GridMarks, grid: Grid) -> Bool {
  grid.size <= max_size and every row in 0..grid.size { line_check.fits(marks[row], grid[row]) }
}

// No solution that fitted the earlier marks has been lost.
spec fn keeps_solutions(shown: Puzzle, earlier: GridMarks, later: GridMarks) -> Bool {
  every grid: Grid {
    if is_solution(shown, grid) and fits(earlier, grid) { fits(later, grid) }
  }
}

spec fn fits_all_solutions(shown: Puzzle, marks: GridMarks) -> Bool {
  every grid: Grid {
    if is_solution(shown, grid) { fits(marks, grid) }
  }
}

// Every ordering that fitted the line's clues and marks before the deduction still fits after it.
spec fn spares_orderings(shown: Puzzle, deduction: Deduction) -> Bool {
  line_check.spares(shown.size, shown.clues_of(deduction.line), deduction.before, deduction.after)
}

pub spec fn has_true_reasons(shown: Puzzle, step: Step) -> Bool {
  match step {
    :deduce(deduction) => reasons.justifies(shown, deduction)
    :guess(guess) => is_dead_end(shown, guess.dead_end)
      and every deduction in guess.deductions { reasons.justifies(shown, deduction) }
  }
}

spec fn is_dead_end(shown: Puzzle, end: DeadEnd) -> Bool {
  every towers: List<Height> {
    not line_check.remains(shown.size, shown.clues_of(end.line), end.marks, towers)
  }
}

pub spec fn is_sound(shown: Puzzle, step: Step) -> Bool {
  match step {
    :deduce(deduction) => spares_orderings(shown, deduction)
    :guess(guess) => every deduction in guess.deductions { spares_orderings(shown, deduction) }
  }
}

spec fn has(marks: GridMarks, cell: Cell, height: Height) -> Bool {
  marks[cell.row][cell.column].has(height)
}

// These are the marks that a reader has after some steps.
spec fn are_left(shown: Puzzle, earlier: [Step], marks: GridMarks) -> Bool {
  every cell: Cell {
    every height: Height {
      has(marks, cell, height) == pencil.is_left(shown, earlier, cell, height)
    }
  }
}

spec fn has_line(marks: GridMarks, line: Line, quoted: LineMarks) -> Bool {
  every at: Position { quoted[at] == marks[line.cell(at).row][line.cell(at).column] }
}

pub fn passes(shown: Puzzle, solution: Grid, explanation: [Step]) -> Bool {
  claim if result { solutions.is_only_solution(shown, solution) }
  claim if result {
    every step in explanation { is_sound(shown, step) and has_true_reasons(shown, step) }
  }

  claim if result { pencil.is_unbroken(shown, explanation) }
  claim if result { pencil.finishes(shown, explanation, solution) }

  if not solutions.solves(shown, solution) { return false }
  var marks = starting_marks(shown)
  for done, step in explanation {
    invariant fits_all_solutions(shown, marks)
    invariant are_left(shown, explanation[..done], marks)
    invariant pencil.is_unbroken(shown, explanation[..done])

    if not replay(shown, proof_only(explanation[..done]), edit marks, step) { return false }
  }

  ends_on(shown.size, marks, solution)
}

fn starting_marks(shown: Puzzle) -> GridMarks {
  claim fits_all_solutions(shown, result)
  claim are_left(shown, [], result)

  var marks = [heights.no_marks; max_size]
  for row in 0..shown.size { marks[row] = heights.blank_line(shown.size) }

  // A solution's rows are orderings, so none of its towers is too tall for a blank line.
  prove every grid: Grid {
    if is_solution(shown, grid) {
      every index in 0..shown.size {
        puzzle.is_ordering(shown.size, Line { direction: :row, index }.towers(grid))
      }
    }
  }

  for hint in shown.hints {
    if hint is :given(cell, height) {
      marks[cell.row][cell.column] = marks[cell.row][cell.column].within(Heights.only(height))
    }
  }

  marks
}

fn replay(shown: Puzzle, earlier: ProofOnly<[Step]>, edit marks: GridMarks, step: Step) -> Bool {
  proved require are_left(shown, earlier, marks)
  claim if result {
    is_sound(shown, step) and keeps_solutions(shown, old marks, marks)
  }

  claim if result {
    has_true_reasons(shown, step) and pencil.follows(shown, earlier, step)
  }

  claim if result {
    every cell: Cell {
      every height: Height {
        has(marks, cell, height)
          == (has(old marks, cell, height) and not pencil.crosses_out(step, cell, height))
      }
    }
  }

  match step {
    :deduce(deduction) => replay_deduction(shown, edit marks, deduction)
    :guess(guess) => replay_guess(shown, earlier, edit marks, guess)
  }
}

fn replay_deduction(shown: Puzzle, edit marks: GridMarks, deduction: Deduction) -> Bool {
  claim if result {
    spares_orderings(shown, deduction) and reasons.justifies(shown, deduction)
  }

  claim if result { keeps_solutions(shown, old marks, marks) }
  claim if result {
    has_line(old marks, deduction.line, deduction.before) and pencil.narrows(deduction)
  }

  claim if result {
    every cell: Cell {
      every height: Height {
        has(marks, cell, height)
          == (has(old marks, cell, height) and not pencil.removes(deduction, cell, height))
      }
    }
  }

  line = deduction.line
  if not quotes_line(shown.size, marks, line, deduction.before) { return false }
  if not only_crosses_out(deduction) or not reasons.holds(shown, deduction) { return false }
  prove every grid: Grid {
    if is_solution(shown, grid) and fits(marks, grid) {
      line_check.fits(deduction.after, line.towers(grid))
    }
  } by {
    solutions_remain(shown, marks, line, deduction.before)
  }

  put_line(edit marks, line, deduction.after)
  true
}

fn put_line(edit marks: GridMarks, line: Line, after: LineMarks) {
  claim every cell: Cell {
    marks[cell.row][cell.column]
      == if line.has(cell) {
        after[line.position_of(cell)]
      } else {
        (old marks)[cell.row][cell.column]
      }
  }

  match line.direction {
    :row => marks[line.index] = after
    :column => for row in 0..max_size { marks[row][line.index] = after[row] }
  }
}

fn only_crosses_out(deduction: Deduction) -> Bool {
  claim if result { pencil.narrows(deduction) }

  var added = Heights {}, removed = Heights {}
  for at in 0..max_size {
    added = added.union(deduction.after[at].without(deduction.before[at]))
    removed = removed.union(deduction.before[at].without(deduction.after[at]))
  }

  added.is_empty() and removed.lowest() is some(height) and removed.has(height)
}

fn replay_guess(
  shown: Puzzle,
  earlier: ProofOnly<[Step]>,
  edit marks: GridMarks,
  guess: Guess,
) -> Bool {
  proved require are_left(shown, earlier, marks)
  claim if result {
    every deduction in guess.deductions {
      spares_orderings(shown, deduction) and reasons.justifies(shown, deduction)
    }
  }

  claim if result { is_dead_end(shown, guess.dead_end) }
  claim if result { keeps_solutions(shown, old marks, marks) }
  claim if result { pencil.guess_follows(shown, earlier, guess) }
  claim if result {
    every cell: Cell {
      every height: Height {
        has(marks, cell, height)
          == (has(old marks, cell, height) and (cell != guess.cell or height != guess.height))
      }
    }
  }

  (place, guessed) = (guess.cell, Heights.only(guess.height))
  choices = marks[place.row][place.column]
  other = choices.without(guessed).lowest() else return false
  if choices != guessed.union(Heights.only(other)) { return false }
  prove other != guess.height
  prove every height: Height {
    has(marks, place, height) == (height == guess.height or height == other)
  }

  prove pencil.is_one_of_two(shown, earlier, place, guess.height)

  var supposed = copy marks
  supposed[place.row][place.column] = guessed
  spec at_guess = supposed
  for done, deduction in guess.deductions {
    invariant keeps_solutions(shown, at_guess, supposed)
    invariant every cell: Cell {
      every height: Height {
        has(supposed, cell, height)
          == (has(marks, cell, height) and pencil.outlasts(guess, done, cell, height))
      }
    }

    invariant every number, taken in guess.deductions[..done] {
      pencil.narrows(taken)
        and pencil.are_supposed(shown, earlier, guess, number, taken.line, taken.before)
    }

    if not replay_deduction(shown, edit supposed, deduction) { return false }
  }

  end = guess.dead_end
  if not quotes_line(shown.size, supposed, end.line, end.marks) { return false }
  if not line_check.has_no_ordering(shown.size, shown.clues_of(end.line), end.marks) {
    return false
  }

  proof solutions_remain(shown, supposed, end.line, end.marks)
  marks[place.row][place.column] = Heights.only(other)
  true
}

// Says whether the grid has this line, with the marks that a step quotes for it.
fn quotes_line(size: GridSize, marks: GridMarks, line: Line, quoted: LineMarks) -> Bool {
  claim if result { line.index < size and has_line(marks, line, quoted) }

  for at in 0..max_size {
    cell = line.cell(at)
    if marks[cell.row][cell.column] != quoted[at] { return false }
  }

  line.index < size
}

// Each line of a solution that fits the marks is one of that line's remaining orderings.
proof fn solutions_remain(shown: Puzzle, marks: GridMarks, line: Line, quoted: LineMarks) {
  require line.index < shown.size, has_line(marks, line, quoted)
  claim every grid: Grid {
    if is_solution(shown, grid) and fits(marks, grid) {
      line_check.remains(shown.size, shown.clues_of(line), quoted, line.towers(grid))
    }
  }
}

fn ends_on(size: GridSize, marks: GridMarks, solution: Grid) -> Bool {
  proved require solutions.is_square(size, solution)
  claim if result {
    every row in 0..size {
      every column in 0..size { marks[row][column] == Heights.only(solution[row][column]) }
    }
  }

  for row in 0..size {
    for column in 0..size {
      if marks[row][column] != Heights.only(solution[row][column]) { return false }
    }
  }

  true
}
