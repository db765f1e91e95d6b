// The files in this folder are the program without any tuning. Its bitsets have a bit for each
// ordering, it explains every attempt, and it builds the page out of small texts. The tests compare
// the real program with it, so don't make it faster or share more code with it.
import ./catalog { Catalog }
import ../difficulty { Difficulty }
import ./drawing
import ./narration
import ../puzzle { GridSize }
import ./setter { Entry }

// Returns what the command prints, or none if it finds no puzzle.
pub fn printed(size: GridSize, wanted: Difficulty, seed: Int) -> Text? {
  catalog = Catalog(size)
  render(catalog, try setter.set_puzzle(catalog, wanted, seed), wanted, seed)
}

fn render(catalog: Catalog, entry: Entry, grade: Difficulty, seed: Int) -> Text {
  size = entry.puzzle.size
  guesses = if grade.allows_guesses() { "needs guesses" } else { "needs no guesses" }
  [
    "Skyline {size} by {size}, {grade}, {guesses} (seed {seed})\n",
    "Put a tower of each height from 1 to {size} in every row and column. A clue on the\n"
      + "edge says how many towers are visible from there. Taller ones hide shorter ones.\n",
    drawing.unsolved(entry.puzzle),
    "Solution\n",
    drawing.solved(entry.puzzle, entry.solution),
    "Explanation\n",
    "Mark every height in each empty cell, and cross them out as follows. r2c3 is the\n"
      + "cell in row 2 and column 3. Orderings read from the left, or from the top.\n",
    narration.narrate(catalog, entry.puzzle, entry.explanation),
  ].join("\n")
}
