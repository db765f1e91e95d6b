// Solves a puzzle as a reader would, by always taking the easiest step, and records the steps.
import ./board { Board }
import ./guessing
import ./puzzle { Grid, Puzzle }
import ./steps { Step }

// Returns none if the steps can't finish the puzzle. The solution only saves trying right guesses.
pub fn explain(puzzle: Puzzle, solution: Grid) -> List<Step>? {
  var board = Board(puzzle.size), taken = List<Step>()

  // A reader sees the given towers before taking any step.
  for hint in puzzle.hints {
    if hint is :given(_, _) { board.add(hint) }
  }

  for hint in puzzle.hints {
    if hint is :clue(clue) and board.add_clue(clue) is some(deduction) {
      taken.push(:deduce(deduction))
    }
  }

  loop {
    match board.deduce_easiest() {
      :deduced(deduction) => taken.push(:deduce(deduction))
      :dead_end(_) => return none
      :stuck => {
        if board.is_full() { return taken }
        guess = try guessing.shortest_wrong_guess(board, solution)
        guessing.rule_out(edit board, guess.cell, guess.height)
        taken.push(:guess(guess))
      }
    }
  }
}
