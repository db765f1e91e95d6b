// Solves a puzzle as a reader would, by always taking the easiest step, and records the steps.
import ./board { Board }
import ./difficulty { max_checkable }
import ./guessing
import ./puzzle { Grid, Puzzle }
import ./steps { Step }

// Returns none if the steps can't finish the puzzle. The solution only saves trying right guesses.
pub fn explain(puzzle: Puzzle, solution: Grid) -> List<Step>? {
  var board = Board(puzzle.size, max_checkable), taken = List<Step>()

  // A reader sees the given towers before taking any step.
  for hint in puzzle.hints {
    if hint is :given(_, _) { board.add(hint) }
  }

  for hint in puzzle.hints {
    if hint is :clue(clue) and board.add_clue(clue) is some(deduction) {
      taken.push(:deduce(deduction))
    }
  }

  loop {
    match board.deduce_easiest() {
      :deduced(deduction) => taken.push(:deduce(deduction))
      :dead_end(_) => return none
      :stuck => {
        if board.is_full() { return taken }
        guess = try guessing.shortest_wrong_guess(board, solution)
        guessing.rule_out(edit board, guess.cell, guess.height)
        taken.push(:guess(guess))
      }
    }
  }
}

// Says whether deductions alone can't finish the puzzle, however many orderings they work through.
// An explanation doesn't show that, since it guesses as soon as the short ones run out.
pub fn needs_guesses(puzzle: Puzzle) -> Bool {
  var board = Board(puzzle.size, none)
  for hint in puzzle.hints { board.add(hint) }
  loop {
    if board.deduce_easiest() is not :deduced(_) { return not board.is_full() }
  }
}
