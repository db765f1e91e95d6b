// What a reader has on paper, who starts from the puzzle and only crosses out what the steps say.
import ./heights { LineMarks }
import ./puzzle { Cell, Grid, Height, Line, Position, Puzzle }
import ./solutions
import ./steps { Deduction, Guess, Step }

// A given tower is its cell's only mark, and every other cell of the grid has all the heights.
pub spec fn is_marked_at_first(shown: Puzzle, cell: Cell, height: Height) -> Bool {
  cell.row < shown.size
    and cell.column < shown.size
    and height <= shown.size
    and every hint in shown.hints {
      if hint is :given(place, tower) { place != cell or tower == height }
    }
}

pub spec fn removes(deduction: Deduction, cell: Cell, height: Height) -> Bool {
  at = deduction.line.position_of(cell)
  deduction.line.has(cell)
    and deduction.before[at].has(height)
    and not deduction.after[at].has(height)
}

// A guess is undone, so all that it crosses out for good is the height that was guessed.
pub spec fn crosses_out(step: Step, cell: Cell, height: Height) -> Bool {
  match step {
    :deduce(deduction) => removes(deduction, cell, height)
    :guess(guess) => guess.cell == cell and guess.height == height
  }
}

pub spec fn is_left(shown: Puzzle, earlier: [Step], cell: Cell, height: Height) -> Bool {
  is_marked_at_first(shown, cell, height)
    and every step in earlier { not crosses_out(step, cell, height) }
}

// Says whether a mark is spared by a guess, and by so many of the deductions that follow from it.
pub spec fn outlasts(guess: Guess, done: Int, cell: Cell, height: Height) -> Bool {
  (cell != guess.cell or height == guess.height) and every number, deduction in guess.deductions {
    number >= done or not removes(deduction, cell, height)
  }
}

// A deduction adds no mark, and crosses out at least one.
pub spec fn narrows(deduction: Deduction) -> Bool {
  (every at: Position {
    every height: Height {
      deduction.before[at].has(height) or not deduction.after[at].has(height)
    }
  })
    and any at: Position {
      any height: Height {
        deduction.before[at].has(height) and not deduction.after[at].has(height)
      }
    }
}

// The step starts from just the marks that the earlier ones left.
pub spec fn follows(shown: Puzzle, earlier: [Step], step: Step) -> Bool {
  match step {
    :deduce(deduction) => narrows(deduction) and every at: Position {
      every height: Height {
        deduction.before[at].has(height) == is_left(shown, earlier, deduction.line.cell(at), height)
      }
    }
    :guess(guess) => guess_follows(shown, earlier, guess)
  }
}

pub spec fn guess_follows(shown: Puzzle, earlier: [Step], guess: Guess) -> Bool {
  end = guess.dead_end
  is_one_of_two(shown, earlier, guess.cell, guess.height)
    and (every done, deduction in guess.deductions {
      narrows(deduction)
        and are_supposed(shown, earlier, guess, done, deduction.line, deduction.before)
    })
    and are_supposed(shown, earlier, guess, guess.deductions.size, end.line, end.marks)
}

pub spec fn is_one_of_two(shown: Puzzle, earlier: [Step], cell: Cell, guessed: Height) -> Bool {
  any other: Height {
    other != guessed and every height: Height {
      is_left(shown, earlier, cell, height) == (height == guessed or height == other)
    }
  }
}

// These are a line's marks partway through a guess.
pub spec fn are_supposed(
  shown: Puzzle,
  earlier: [Step],
  guess: Guess,
  done: Int,
  line: Line,
  marks: LineMarks,
) -> Bool {
  every at: Position {
    every height: Height {
      marks[at].has(height)
        == (is_left(shown, earlier, line.cell(at), height)
          and outlasts(guess, done, line.cell(at), height))
    }
  }
}

pub spec fn is_unbroken(shown: Puzzle, explanation: [Step]) -> Bool {
  every done, step in explanation { follows(shown, explanation[..done], step) }
}

// After the last step, each cell has one mark left, and it's the solution's tower.
pub spec fn finishes(shown: Puzzle, explanation: [Step], solution: Grid) -> Bool {
  solutions.is_square(shown.size, solution) and every row in 0..shown.size {
    every column in 0..shown.size {
      every height: Height {
        is_left(shown, explanation, Cell { row, column }, height)
          == (height == solution[row][column])
      }
    }
  }
}
