import sim
import tasks
import ./grader { Grader }
import ./samples { puzzle_of }

test "a puzzle that only deductions above the limit finish isn't passed off as needing guesses" {
  solution: Grid = [
    [2, 3, 7, 5, 1, 6, 4],
    [1, 2, 5, 4, 6, 3, 7],
    [4, 1, 6, 2, 7, 5, 3],
    [5, 4, 3, 1, 2, 7, 6],
    [3, 7, 1, 6, 5, 4, 2],
    [7, 6, 2, 3, 4, 1, 5],
    [6, 5, 4, 7, 3, 2, 1],
  ]

  shown = puzzle_of([
    "    4 3 1 . 3 . .    ",
    ". | . . . . . . . | .",
    "5 | . . . 4 . . . | .",
    "3 | . . . . . . . | .",
    "2 | . . . . . . . | .",
    "2 | . . . 6 . . . | .",
    ". | . . . . . . . | 3",
    "2 | . . . . . . . | 4",
    "    . 3 . . 4 3 .    ",
  ])

  var judge = Grader(7)
  expect judge.finishes(shown.hints, :expert) and not judge.finishes(shown.hints, :hard)
  expect not judge.needs_guesses(shown.hints)

  // Its explanation guesses, and is sound.
  taken = explanation.explain(shown, solution) else panic("guesses finish it")
  expect audit.passes(shown, solution, taken) and grading.grade(7, taken) == :expert
  sim.allow_panics(1)
  expect tasks.isolated(() => write_up(shown, solution)) fails tasks.StopReport { .. }
}
