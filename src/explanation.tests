import random
import ./model
import ./puzzle { Clue, GridSize, Line }
import ./small_solver { SmallSolver }
import ./solver { Solver }
import ./squares

// Returns a puzzle that has most of its clues and few of its towers, and one of its solutions.
fn random_puzzle(size: GridSize, seed: Int) -> (Puzzle, Grid) {
  var rng = random.new(seed), hints = List<puzzle.Hint>()
  solution = squares.random_grid(size, edit rng)
  for hint in puzzle.all_hints(solution) {
    if rng.chance(if hint is :clue(_) { 0.7 } else { 0.08 }) { hints.push(hint) }
  }

  (Puzzle { size, hints }, solution)
}

// Few random puzzles need a guess. At size 5, the last two of these do.
const seeds: List<Int> = List.filled_by(40, seed => seed) + [166, 471]

fn is_guess(step: Step) -> Bool { step is :guess(_) }

test "a puzzle is explained only if it has one solution, and guessed only if the model is stuck" {
  size = each(3, 4, 5)
  var explained = 0, guessed = 0
  for seed in seeds {
    (sample, solution) = random_puzzle(size, seed)
    settled = model.settle(sample, model.starting_marks(sample)) else panic("it has a solution")
    needs_guess = settled.any(marks => marks.size > 1)
    taken = explain(sample, solution) else {
      expect needs_guess
      continue
    }

    expect model.solutions(sample, settled).size == 1
    expect taken.any(step => is_guess(step)) == needs_guess
    explained += 1
    guessed += Int(needs_guess)
  }

  expect explained > 0 and (guessed > 0 or size < 5)
}

test "a puzzle with no solution, or with two, isn't explained" {
  line = Line { direction: :row, index: 0 }
  clash = [puzzle.Hint.clue(Clue { line, end: :start, count: 1 }), :given(line.cell(0), 1)]
  expect explain(Puzzle { size: 2, hints: clash }, [[1, 2], [2, 1]]) is none
  expect explain(Puzzle { size: 2, hints: [] }, [[1, 2], [2, 1]]) is none
}

test "ruling out guesses in any order finishes the same puzzles as the explanation" {
  size = 5
  for seed in seeds {
    (sample, solution) = random_puzzle(size, seed)
    var trial = SmallSolver(size), solved = SmallSolver(size)
    var memo = trial.new_memo(max_checkable, true)
    for hint in sample.hints { trial.add(hint) }
    for hint in puzzle.all_hints(solution) { solved.add(hint) }
    expect trial.settle(edit memo)
    trial.rule_out_wrong_guesses(edit memo, solved)
    expect trial.is_full() == (explain(sample, solution) is not none)
  }
}
