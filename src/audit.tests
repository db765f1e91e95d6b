import ./entry { Entry }
import ./puzzle { Clue, Hint }
import ./setter

// This seed has a step that counts orderings inside a guess, which few do at this size.
fn sample() -> Entry { setter.set_puzzle(5, :expert, 1) else panic("no puzzle") }

test "an explanation that stops early is refused" {
  entry = sample()
  expect passes(entry.puzzle, entry.solution, entry.explanation)
  for size in 0..entry.explanation.size {
    expect not passes(entry.puzzle, entry.solution, entry.explanation[..size])
  }
}

test "a missing hint, or one that's false of the solution, is refused" {
  entry = sample()
  for at, hint in entry.puzzle.hints {
    var changed = copy entry.puzzle
    changed.hints.remove(at)
    expect not passes(changed, entry.solution, entry.explanation)

    wrong: Hint = match hint {
      :clue(clue) => :clue(Clue { ..clue, count: clue.count % 5 + 1 })
      :given(cell, height) => :given(cell, height % 5 + 1)
    }

    changed.hints = entry.puzzle.hints + [wrong]
    expect not passes(changed, entry.solution, entry.explanation)
  }
}

test "a step that jumps to the solution is refused, though what it says is true" {
  entry = sample()
  var jumps = List<Step>(), marks = starting_marks(entry.puzzle)
  for index, towers in entry.solution {
    var after = heights.no_marks
    for at, height in towers { after[at] = Heights.only(height) }
    line = Line { direction: :row, index }
    jumps.push(:deduce(Deduction { line, reason: :placed, before: marks[index], after }))
  }

  expect not passes(entry.puzzle, entry.solution, jumps)
}

test "a guess whose dead end isn't one is refused" {
  entry = sample()
  var changed = copy entry.explanation
  for edit step in changed {
    if edit step is :guess(guess) and guess.deductions.pop() is some(last) {
      guess.dead_end = steps.DeadEnd { line: last.line, marks: last.before }
    }
  }

  expect not passes(entry.puzzle, entry.solution, changed)
}

test "a grid that repeats a height, or has the wrong shape, isn't a solution" {
  blank = Puzzle { size: 2, hints: [] }
  expect solutions.solves(blank, [[1, 2], [2, 1]])
  expect not solutions.solves(blank, [[1, 2], [1, 2]])
  expect not solutions.solves(blank, [[1, 3], [3, 1]])
  expect not solutions.solves(blank, [[1, 2], [2]])
}

// Audits the sample with other deductions in place of its first.
fn passes_with_first(change: fn(Deduction) -> List<Deduction>) -> Bool {
  entry = sample()
  :deduce(first) = entry.explanation[0] else panic("it starts with a clue")
  start: List<Step> = change(first).map(deduction => :deduce(deduction))
  passes(entry.puzzle, entry.solution, start + entry.explanation[1..])
}

test "a step that's repeated, or that crosses nothing out, is refused" {
  expect passes_with_first(first => [first])
  expect not passes_with_first(first => [first, first])
  expect not passes_with_first(first => [Deduction { ..first, after: first.before }, first])
}

test "a step that puts marks back is refused" {
  expect not passes_with_first(first => {
    [first, Deduction { ..first, before: first.after, after: first.before }, first]
  })
}

test "a step that crosses out a mark past the end of its line is refused" {
  expect not passes_with_first(first => {
    var changed = copy first
    changed.before[each(5..9)] = Heights.only(1)
    [changed]
  })
}

test "a guess is refused unless its cell has just two heights left" {
  line = Line { direction: :row, index: 0 }
  (size, is_allowed) = each((2, true), (3, false))
  shown = Puzzle { size, hints: [:given(line.cell(0), 1)] }
  var marks = starting_marks(shown), supposed = copy marks[0]
  supposed[1] = Heights.only(1)
  dead_end = steps.DeadEnd { line, marks: supposed }
  guess = Guess { cell: line.cell(1), height: 1, deductions: [], dead_end }
  expect replay_guess(shown, proof_only([]), edit marks, guess) == is_allowed
}

test "a wrong count of orderings is refused, inside a guess or out of one" {
  entry = sample()
  var tried = [0, 0]
  for number, step in entry.explanation {
    var changed = copy entry.explanation
    is_changed = match edit changed[number] {
      :deduce(deduction) => miscount(edit deduction)
      :guess(guess) => guess.deductions.find_where(taken => taken.reason is :orderings(_))
          is some(at)
        and miscount(edit guess.deductions[at])
    }

    expect passes(entry.puzzle, entry.solution, changed) == not is_changed
    tried[Int(step is :guess(_))] += Int(is_changed)
  }

  expect tried.all(count => count > 0)
}

fn miscount(edit deduction: Deduction) -> Bool {
  :orderings(count) = deduction.reason else return false
  deduction.reason = :orderings(count - 1)
  true
}
