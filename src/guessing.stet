// Gets past a board that's stuck, by guessing a height and following it to a dead end.
//
// A guess is only made in a cell that has two heights left, and never inside another guess, so a
// reader can follow it with a pencil.
import ./board { Board }
import ./heights { Heights }
import ./puzzle { Cell, Grid, Height }
import ./steps { Deduction, Guess }

// Returns the guess that reaches a dead end in the fewest deductions. The board has to be settled.
pub fn shortest_wrong_guess(board: Board, solution: Grid) -> Guess? {
  wrong_choices(board, solution)
    .filter_map(((cell, height)) => follow(board, cell, height))
    .min_by(guess => guess.deductions.size)
}

pub fn rule_out(edit board: Board, cell: Cell, height: Height) {
  board.restrict(cell, board.marks(cell).without(Heights.only(height)))
}

// The solution's own height can't lead to a dead end, so it isn't tried.
fn wrong_choices(board: Board, solution: Grid) -> List<(Cell, Height)> {
  var found = List<(Cell, Height)>()
  for row in 0..board.size {
    for column in 0..board.size {
      cell = Cell { row, column }
      marks = board.marks(cell)
      wrong = marks.without(Heights.only(solution[row][column]))
      if marks.count() == 2 and wrong.single() is some(height) { found.push((cell, height)) }
    }
  }

  found
}

// Returns none if the guess doesn't lead to a dead end.
fn follow(board: Board, cell: Cell, height: Height) -> Guess? {
  var trial = copy board, deductions = List<Deduction>()
  trial.restrict(cell, Heights.only(height))
  loop {
    match trial.deduce_easiest() {
      :deduced(deduction) => deductions.push(deduction)
      :dead_end(dead_end) => return Guess { cell, height, deductions, dead_end }
      :stuck => return none
    }
  }
}
