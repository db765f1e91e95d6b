// Gets past a board that's stuck, by guessing a height and following it to a dead end.
//
// A guess is only made in a cell that has two heights left, and never inside another guess, so a
// reader can follow it with a pencil.
import ./board { Board, Progress }
import ./heights { Heights }
import ./puzzle { Cell, Grid, Height }
import ./steps { DeadEnd, Deduction, Guess }

type Trial { cell: Cell, height: Height, board: Board }

// Returns the guess that reaches a dead end in the fewest deductions. The board has to be settled.
pub fn shortest_wrong_guess(board: Board, solution: Grid) -> Guess? {
  // The guesses take a step each in turn, so none is followed further than the shortest.
  var trials = wrong_trials(board, solution), going = List.filled_by(trials.size, number => number)
  while not going.is_empty() {
    var kept = 0
    for place in 0..going.size {
      edit trial = trials[going[place]]
      match step(edit trial.board) {
        :deduced(_) => {
          going[kept] = going[place]
          kept += 1
        }
        :dead_end(_) => return record(board, trial.cell, trial.height)
        :stuck => {}
      }
    }

    going.truncate(kept)
  }

  none
}

pub fn rule_out(edit board: Board, cell: Cell, height: Height) {
  board.restrict(cell, board.marks(cell).without(Heights.only(height)))
}

// The solution's own height can't lead to a dead end, so it isn't tried.
fn wrong_trials(board: Board, solution: Grid) -> List<Trial> {
  var found = List<Trial>()
  for row in 0..board.size {
    for column in 0..board.size {
      cell = Cell { row, column }
      marks = board.marks(cell)
      wrong = marks.without(Heights.only(solution[row][column]))
      if marks.count() == 2 and wrong.single() is some(height) {
        found.push(Trial { cell, height, board: supposing(board, cell, height) })
      }
    }
  }

  found
}

fn supposing(take start: Board, cell: Cell, height: Height) -> Board {
  var board = start
  board.restrict(cell, Heights.only(height))
  board
}

inline fn step(edit board: Board) -> Progress {
  if board.find_dead_end() is some(dead_end) { :dead_end(dead_end) } else { board.deduce_easiest() }
}

// Follows a wrong guess again, and this time keeps its deductions.
fn record(start: Board, cell: Cell, height: Height) -> Guess {
  var board = supposing(start, cell, height), deductions = List<Deduction>()
  loop {
    match step(edit board) {
      :deduced(deduction) => deductions.push(deduction)
      :dead_end(dead_end) => return Guess { cell, height, deductions, dead_end }
      :stuck => panic("the guess reached a dead end before")
    }
  }
}
