// Solves a puzzle as a reader would, by always taking the easiest step, and records the steps.
import ./board { Board }
import ./catalog { Catalog }
import ./guessing
import ../puzzle { Puzzle }
import ../steps { Step }

// Returns none if the steps can't finish the puzzle.
pub fn explain(catalog: Catalog, puzzle: Puzzle) -> List<Step>? {
  require catalog.size == puzzle.size

  var board = Board(catalog, 100), taken = List<Step>()

  // A reader sees the given towers before taking any step.
  for hint in puzzle.hints {
    if hint is :given(_, _) { board.add(catalog, hint) }
  }

  for hint in puzzle.hints {
    if hint is :clue(clue) and board.add_clue(catalog, clue) is some(deduction) {
      taken.push(:deduce(deduction))
    }
  }

  loop {
    match board.deduce_easiest(catalog) {
      :deduced(deduction) => taken.push(:deduce(deduction))
      :dead_end(_) => return none
      :stuck => {
        if board.is_full() { return taken }
        guess = try guessing.shortest_wrong_guess(board, catalog)
        guessing.rule_out(edit board, guess.cell, guess.height)
        taken.push(:guess(guess))
      }
    }
  }
}
