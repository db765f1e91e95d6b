// A finished puzzle, which can only come from the audit.
import ./audit
import ./explanation
import ./puzzle { Grid, Puzzle }
import ./solutions
import ./steps { Step }

pub type Entry {
  pub readonly puzzle: Puzzle,
  pub readonly solution: Grid,
  pub readonly explanation: List<Step>,
}
  claim solutions.is_only_solution(@puzzle, @solution)
  claim every step in @explanation { audit.is_sound(@puzzle, step) }

// Explains a puzzle whose hints were chosen to finish it, and audits the result.
pub fn write_up(take shown: Puzzle, take solution: Grid) -> Entry {
  taken = explanation.explain(shown, solution) else panic("the hints were chosen to finish it")
  if not audit.passes(shown, solution, taken) { panic("the puzzle failed its audit") }
  Entry { puzzle: shown, solution, explanation: taken }
}
