// Lays out what the editor gets: the puzzle, its solution and the explanation.
import ./drawing
import ./entry { Entry }
import ./narration
import ./puzzle { Grid, Puzzle }

const bytes_per_step = 160  // This is enough for most pages, so their text needn't be moved.

pub fn render(entry: Entry, seed: Int) -> Text {
  // What the heading says about guesses is true of the steps.
  spec has_guess = any step in entry.explanation { step is :guess(_) }
  spec needs = if has_guess { "needs guesses" } else { "needs no guesses" }
  spec side = entry.puzzle.size
  claim result.starts_with("Skyline {side} by {side}, {entry.grade.name}, {needs} (seed {seed})\n")

  puzzle_part(entry, seed) + answers_part(entry)
}

// Has all of the page that comes before the line "Solution".
pub fn puzzle_part(entry: Entry, seed: Int) -> Text {
  (size, grade) = (entry.puzzle.size, entry.grade)
  guesses = if grade.allows_guesses() { "needs guesses" } else { "needs no guesses" }
  "Skyline {size} by {size}, {grade.name}, {guesses} (seed {seed})\n" + below_heading(entry.puzzle)
}

// Has the lines between "Solution" and "Explanation".
pub fn solution_part(shown: Puzzle, solution: Grid) -> Text {
  "\n{drawing.solved(shown, solution)}\n"
}

fn below_heading(shown: Puzzle) -> Text {
  "\nPut a tower of each height from 1 to {shown.size} in every row and column. A clue on the\n"
    + "edge says how many towers are visible from there. Taller ones hide shorter ones.\n"
    + "\n{drawing.unsolved(shown)}\n"
}

fn answers_part(entry: Entry) -> Text {
  var text = "Solution\n{solution_part(entry.puzzle, entry.solution)}Explanation\n\n"
    + "Mark every height in each empty cell, and cross them out as follows. r2c3 is the\n"
    + "cell in row 2 and column 3. Orderings read from the left, or from the top.\n\n"
  text.reserve(bytes_per_step * entry.explanation.size)
  narration.narrate(text, entry.puzzle, entry.explanation)
}
