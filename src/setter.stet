// Sets a puzzle: draws a solved grid, and keeps as few of its hints as the difficulty allows.
import parallel
import random { Rng }
import ./audit
import ./difficulty { Difficulty }
import ./explanation
import ./puzzle { Grid, GridSize, Puzzle }
import ./thinning
import ./solutions
import ./squares
import ./steps { Step }

pub data Entry { puzzle: Puzzle, solution: Grid, explanation: List<Step> }

// A puzzle that hasn't been explained, since only the one that's chosen needs to be.
data Draft { puzzle: Puzzle, solution: Grid }

// The puzzle is the sparsest of at least this many.
const shortlist_size = 16

// The rarest puzzle that exists is a hard one of size 4, which about 1 attempt in 100 gives. So
// this many attempts miss it less than once in 10^15 runs.
const max_attempts = 4096

// Returns none if it can't find a puzzle that hard, as happens below size 4. Each attempt has its
// own stream of random numbers, so the result doesn't depend on the number of cores.
pub fn set_puzzle(size: GridSize, wanted: Difficulty, seed: Int) -> Entry? {
  claim if result is some(entry) { solutions.is_only_solution(entry.puzzle, entry.solution) }
  claim if result is some(entry) {
    every step in entry.explanation { audit.is_sound(entry.puzzle, step) }
  }

  var shortlist = List<Draft>()
  for first in 0..max_attempts by shortlist_size {
    batch = parallel.filled_by(shortlist_size, i => {
      var rng = random.stream(seed, first + i)
      attempt(size, wanted, edit rng)
    })

    shortlist.append(batch.filter_map(draft => draft))
    if shortlist.size >= shortlist_size { break }
  }

  sparsest = try shortlist.min_by(draft => (draft.puzzle.hints.size, draft.puzzle.given_count()))
  best = explained(sparsest)
  if not audit.passes(best.puzzle, best.solution, best.explanation) {
    panic("the puzzle failed its audit")
  }

  best
}

fn explained(draft: Draft) -> Entry {
  taken = explanation.explain(draft.puzzle, draft.solution)
    else panic("the hints were chosen to finish it")
  Entry { puzzle: draft.puzzle, solution: draft.solution, explanation: taken }
}

// Returns none if the puzzle turns out easier than it should be.
fn attempt(size: GridSize, wanted: Difficulty, edit rng: Rng) -> Draft? {
  solution = squares.random_grid(size, edit rng)
  hints = try thinning.thin(wanted, solution, edit rng)
  Draft { puzzle: Puzzle { size, hints }, solution }
}
