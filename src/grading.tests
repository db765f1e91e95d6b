import ./heights { no_marks }
import ./samples { top_row }
import ./steps { DeadEnd, Deduction, Guess, Reason }

fn step_by(reason: Reason) -> Step {
  :deduce(Deduction { line: top_row, reason, before: no_marks, after: no_marks })
}

fn grade_with(size: GridSize, count: Size) -> Difficulty? {
  grade(size, [step_by(:placed), step_by(:orderings(count)), step_by(:orderings(1))])
}

test grade_with {
  3, 1   => :easy
  3, 2   => :hard
  6, 4   => :easy
  6, 5   => :medium
  6, 16  => :medium
  6, 17  => :hard
  9, 7   => :easy
  9, 8   => :medium
  9, 49  => :medium
  9, 50  => :hard
  9, 100 => :hard
  9, 101 => none
  6, 101 => none
}

expect grade(1, []) == :easy

test "one guess makes an explanation expert" {
  dead_end = DeadEnd { line: top_row, marks: no_marks }
  guess = Guess { cell: top_row.cell(0), height: 1, deductions: [], dead_end }
  expect grade(5, [step_by(:placed), :guess(guess)]) == :expert
}

test "a step inside a guess may count 100 orderings, and no more" {
  count = each(100, 101)
  deduction = Deduction {
    line: top_row,
    reason: :orderings(count),
    before: no_marks,
    after: no_marks,
  }

  dead_end = DeadEnd { line: top_row, marks: no_marks }
  guess = Guess { cell: top_row.cell(0), height: 1, deductions: [deduction], dead_end }
  expect grade(9, [:guess(guess)]) == if count == 100 { some(Difficulty.expert) } else { none }
}
