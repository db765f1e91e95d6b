// Sets a puzzle: draws a solved grid, and keeps as few of its hints as the difficulty allows.
import parallel
import random { Rng }
import ./audit
import ./board { Board }
import ./difficulty { Difficulty }
import ./explanation
import ./guessing
import ./puzzle { Grid, GridSize, Hint, Puzzle }
import ./solutions
import ./squares
import ./steps { Step }

pub data Entry { puzzle: Puzzle, solution: Grid, explanation: List<Step> }

// A puzzle that hasn't been explained, since only the one that's chosen needs to be.
data Draft { puzzle: Puzzle, solution: Grid }

// The puzzle is the sparsest of at least this many.
const shortlist_size = 16

// The rarest puzzle that exists is a hard one of size 4, which about 1 attempt in 100 gives. So
// this many attempts miss it less than once in 10^15 runs.
const max_attempts = 4096

// Returns none if it can't find a puzzle that hard, as happens below size 4. Each attempt has its
// own stream of random numbers, so the result doesn't depend on the number of cores.
pub fn set_puzzle(size: GridSize, wanted: Difficulty, seed: Int) -> Entry? {
  claim if result is some(entry) { solutions.is_only_solution(entry.puzzle, entry.solution) }
  claim if result is some(entry) {
    every step in entry.explanation { audit.is_sound(entry.puzzle, step) }
  }

  var shortlist = List<Draft>()
  for first in 0..max_attempts by shortlist_size {
    batch = parallel.filled_by(shortlist_size, i => {
      var rng = random.stream(seed, first + i)
      attempt(size, wanted, edit rng)
    })

    shortlist.append(batch.filter_map(draft => draft))
    if shortlist.size >= shortlist_size { break }
  }

  sparsest = try shortlist.min_by(draft => (draft.puzzle.hints.size, draft.puzzle.given_count()))
  best = explained(sparsest)
  if not audit.passes(best.puzzle, best.solution, best.explanation) {
    panic("the puzzle failed its audit")
  }

  best
}

fn explained(draft: Draft) -> Entry {
  taken = explanation.explain(draft.puzzle, draft.solution)
    else panic("the hints were chosen to finish it")
  Entry { puzzle: draft.puzzle, solution: draft.solution, explanation: taken }
}

// Returns none if the puzzle turns out easier than it should be.
fn attempt(size: GridSize, wanted: Difficulty, edit rng: Rng) -> Draft? {
  solution = squares.random_grid(size, edit rng)
  all_hints = puzzle.all_hints(solution)

  // The clues go first, since earlier hints are the likelier to be kept.
  var candidates = copy all_hints
  rng.shuffle(edit candidates)
  candidates.sort_by(hint => hint is :given(_, _))

  blank = Board(size, wanted.max_orderings(size))
  needed = needed_hints(wanted, solution, blank, [], candidates)
  if wanted.easier() is some(level) and is_finished_at(size, level, needed) { return none }
  hints = all_hints.filter(hint => needed.has(hint))
  Draft { puzzle: Puzzle { size, hints }, solution }
}

// A deduction that's open to a reader stays open until it's made, so their order doesn't matter.
// The explanation always takes the easiest step, and so stays within any level that finishes.
fn is_finished_at(size: GridSize, level: Difficulty, hints: [Hint]) -> Bool {
  require not level.allows_guesses()

  var board = Board(size, level.max_orderings(size))
  for hint in hints { board.add(hint) }
  board.settle() and board.is_full()
}

// Returns the candidates that the board needs besides the added hints, with none to spare. All of
// them together have to be enough.
//
// The result is what dropping each candidate in turn would leave, from the last to the first, as a
// hint never makes a puzzle harder. But halving the list (Junker's QuickXplain) lets each trial
// start from a board that's partly solved, and drops a run of spare hints in one trial.
fn needed_hints(
  wanted: Difficulty,
  solution: Grid,
  take start: Board,
  added: [Hint],
  candidates: [Hint],
) -> List<Hint> {
  var board = start
  for hint in added { board.add(hint) }
  if not board.settle() { panic("the hints of a solved grid reached a dead end") }
  if wanted.allows_guesses() { guessing.rule_out_wrong_guesses(edit board, solution) }

  if board.is_full() { return [] }
  if candidates.size == 1 { return copy candidates }

  (early, late) = (candidates[..candidates.size / 2], candidates[candidates.size / 2..])
  needed_late = needed_hints(wanted, solution, board, early, late)
  needed_hints(wanted, solution, board, needed_late, early) + needed_late
}
