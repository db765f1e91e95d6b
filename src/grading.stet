// Grades an explanation by its hardest step.
import ./difficulty { Difficulty }
import ./puzzle { GridSize }
import ./steps { Deduction, Step }

// The table of levels in README.md. It's written out again, so that a slip in the limits that the
// solvers use can't change it too.
pub spec fn allows(level: Difficulty, size: GridSize, step: Step) -> Bool {
  match step {
    :deduce(deduction) => allows_deduction(level, size, deduction)
    :guess(guess) => level is :expert
      and every deduction in guess.deductions { allows_deduction(level, size, deduction) }
  }
}

spec fn allows_deduction(level: Difficulty, size: GridSize, deduction: Deduction) -> Bool {
  :orderings(count) = deduction.reason else return true
  match level {
    :easy => count <= 1 or count <= size - 2
    :medium => count <= 1 or (size >= 4 and count <= (size - 2) * (size - 2))
    :hard | :expert => count <= 100
  }
}

// The grade allows every step, and no lower level does.
pub spec fn is_grade(grade: Difficulty, size: GridSize, explanation: [Step]) -> Bool {
  (every step in explanation { allows(grade, size, step) })
    and (every lower: Difficulty {
      if Int(lower) < Int(grade) {
        any step in explanation { not allows(lower, size, step) }
      }
    })
}

// Returns none if some step is too much for any level.
pub fn grade(size: GridSize, explanation: [Step]) -> Difficulty? {
  claim match result {
    some(level) => is_grade(level, size, explanation)
    none => any step in explanation { not allows(:expert, size, step) }
  }

  if explanation.all(step => is_within(:easy, size, step)) { return :easy }
  if explanation.all(step => is_within(:medium, size, step)) { return :medium }
  if explanation.all(step => is_within(:hard, size, step)) { return :hard }
  if explanation.all(step => is_within(:expert, size, step)) { :expert } else { none }
}

fn is_within(level: Difficulty, size: GridSize, step: Step) -> Bool {
  claim result == allows(level, size, step)

  limit = level.max_orderings(size)
  match step {
    :deduce(deduction) => is_short(deduction, limit)
    :guess(guess) =>
      level.allows_guesses() and guess.deductions.all(deduction => is_short(deduction, limit))
  }
}

fn is_short(deduction: Deduction, limit: Size) -> Bool {
  :orderings(count) = deduction.reason else return true
  count <= limit
}
