// A finished puzzle, which can only come from the audit.
import ./audit
import ./difficulty { Difficulty }
import ./explanation
import ./grading
import ./pencil
import ./puzzle { Grid, Puzzle }
import ./solutions
import ./steps { Step }

pub type Entry {
  pub readonly puzzle: Puzzle,
  pub readonly solution: Grid,
  pub readonly explanation: List<Step>,
  pub readonly grade: Difficulty,
}
  claim solutions.is_only_solution(@puzzle, @solution)
  claim every step in @explanation { audit.is_sound(@puzzle, step) }
  claim every step in @explanation { audit.has_true_reasons(@puzzle, step) }
  claim pencil.is_unbroken(@puzzle, @explanation)
  claim pencil.finishes(@puzzle, @explanation, @solution)
  claim grading.is_grade(@grade, @puzzle.size, @explanation)

  // Whatever the grade, a reader never has more than 100 orderings to check.
  claim every step in @explanation { step.rests_on_at_most(100) }

// Explains a puzzle whose hints were chosen to finish it, and audits the result.
pub fn write_up(take shown: Puzzle, take solution: Grid) -> Entry {
  taken = explanation.explain(shown, solution) else panic("the hints were chosen to finish it")
  if not audit.passes(shown, solution, taken) { panic("the puzzle failed its audit") }
  grade = grading.grade(shown.size, taken) else panic("a step has too many orderings to check")
  if grade.allows_guesses() and not explanation.needs_guesses(shown) {
    panic("deductions alone finish a puzzle that's said to need guesses")
  }

  Entry { puzzle: shown, solution, explanation: taken, grade }
}
