import sim
import tasks
import ./grader { Grader }

test "a puzzle that only deductions above the limit finish isn't passed off as needing guesses" {
  solution: Grid = [
    [2, 3, 7, 5, 1, 6, 4],
    [1, 2, 5, 4, 6, 3, 7],
    [4, 1, 6, 2, 7, 5, 3],
    [5, 4, 3, 1, 2, 7, 6],
    [3, 7, 1, 6, 5, 4, 2],
    [7, 6, 2, 3, 4, 1, 5],
    [6, 5, 4, 7, 3, 2, 1],
  ]

  all = puzzle.all_hints(solution)
  numbers: List<Int> = [2, 4, 6, 8, 11, 12, 13, 14, 16, 17, 18, 22, 23, 25, 38, 59]
  shown = Puzzle { size: 7, hints: numbers.map(number => all[number]) }
  var judge = Grader(7)
  expect judge.finishes(shown.hints, :expert) and not judge.finishes(shown.hints, :hard)
  expect not judge.needs_guesses(shown.hints)

  // Its explanation guesses, and is sound.
  taken = explanation.explain(shown, solution) else panic("guesses finish it")
  expect audit.passes(shown, solution, taken) and grading.grade(7, taken) == :expert
  sim.allow_panics(1)
  expect tasks.isolated(() => write_up(shown, solution)) fails tasks.StopReport { .. }
}
