// Lays out what the editor gets: the puzzle, its solution and the explanation.
import ./difficulty { Difficulty }
import ./drawing
import ./entry { Entry }
import ./narration

const bytes_per_step = 160  // This is enough for most pages, so their text needn't be moved.

pub fn render(entry: Entry, grade: Difficulty, seed: Int) -> Text {
  size = entry.puzzle.size
  guesses = if grade.allows_guesses() { "needs guesses" } else { "needs no guesses" }
  var page = [
    "Skyline {size} by {size}, {grade}, {guesses} (seed {seed})\n",
    "Put a tower of each height from 1 to {size} in every row and column. A clue on the\n"
      + "edge says how many towers are visible from there. Taller ones hide shorter ones.\n",
    drawing.unsolved(entry.puzzle),
    "Solution\n",
    drawing.solved(entry.puzzle, entry.solution),
    "Explanation\n",
    "Mark every height in each empty cell, and cross them out as follows. r2c3 is the\n"
      + "cell in row 2 and column 3. Orderings read from the left, or from the top.\n",
    "",
  ].join("\n")
  page.reserve(bytes_per_step * entry.explanation.size)
  narration.narrate(page, entry.puzzle, entry.explanation)
}
