import ./entry { Entry }
import ./puzzle { Clue, Hint }
import ./setter

fn sample() -> Entry { setter.set_puzzle(5, :expert, 3) else panic("no puzzle") }

test "an explanation that stops early is refused" {
  entry = sample()
  expect passes(entry.puzzle, entry.solution, entry.explanation)
  for size in 0..entry.explanation.size {
    expect not passes(entry.puzzle, entry.solution, entry.explanation[..size])
  }
}

test "a missing hint, or one that's false of the solution, is refused" {
  entry = sample()
  for at, hint in entry.puzzle.hints {
    var changed = copy entry.puzzle
    changed.hints.remove(at)
    expect not passes(changed, entry.solution, entry.explanation)

    wrong: Hint = match hint {
      :clue(clue) => :clue(Clue { ..clue, count: clue.count % 5 + 1 })
      :given(cell, height) => :given(cell, height % 5 + 1)
    }

    changed.hints = entry.puzzle.hints + [wrong]
    expect not passes(changed, entry.solution, entry.explanation)
  }
}

test "a step that jumps to the solution is refused, though what it says is true" {
  entry = sample()
  var jumps = List<Step>(), marks = starting_marks(entry.puzzle)
  for index, towers in entry.solution {
    var after = heights.no_marks
    for at, height in towers { after[at] = Heights.only(height) }
    line = Line { direction: :row, index }
    jumps.push(:deduce(Deduction { line, reason: :placed, before: marks[index], after }))
  }

  expect not passes(entry.puzzle, entry.solution, jumps)
}

test "a guess whose dead end isn't one is refused" {
  entry = sample()
  var changed = copy entry.explanation
  for edit step in changed {
    if edit step is :guess(guess) and guess.deductions.pop() is some(last) {
      guess.dead_end = steps.DeadEnd { line: last.line, marks: last.before }
    }
  }

  expect not passes(entry.puzzle, entry.solution, changed)
}

test "a grid that repeats a height, or has the wrong shape, isn't a solution" {
  blank = Puzzle { size: 2, hints: [] }
  expect solutions.solves(blank, [[1, 2], [2, 1]])
  expect not solutions.solves(blank, [[1, 2], [1, 2]])
  expect not solutions.solves(blank, [[1, 3], [3, 1]])
  expect not solutions.solves(blank, [[1, 2], [2]])
}
