// Sets a puzzle: draws a solved grid, and keeps as few of its hints as the difficulty allows.
import random { Rng }
import ./board { Board }
import ./catalog { Catalog }
import ../difficulty { Difficulty }
import ./explanation
import ./guessing
import ../puzzle { Grid, GridSize, Hint, Puzzle }
import ./squares
import ../steps { Step }

pub data Entry { puzzle: Puzzle, solution: Grid, explanation: List<Step> }

// The puzzle is the sparsest of at least this many.
const shortlist_size = 16

// The rarest puzzle that exists is a hard one of size 4, which about 1 attempt in 100 gives. So
// this many attempts miss it less than once in 10^15 runs.
const max_attempts = 4096

// Returns none if it can't find a puzzle that hard, as happens below size 4.
pub fn set_puzzle(catalog: Catalog, wanted: Difficulty, seed: Int) -> Entry? {
  place = [Difficulty.medium, :easy, :hard, :expert].find(wanted) else panic("it has each level")
  first_stream = place << 32
  var shortlist = List<Entry>()
  for first in 0..max_attempts by shortlist_size {
    batch = List.filled_by(shortlist_size, i => {
      var rng = random.stream(seed, first_stream + first + i)
      attempt(catalog, wanted, edit rng)
    })

    shortlist.append(batch.filter_map(entry => entry))
    if shortlist.size >= shortlist_size { break }
  }

  shortlist.min_by(entry => (entry.puzzle.hints.size, entry.puzzle.given_count()))
}

// Returns none if the puzzle turns out easier than it should be.
fn attempt(catalog: Catalog, wanted: Difficulty, edit rng: Rng) -> Entry? {
  solution = squares.random_grid(catalog, edit rng)
  all_hints = puzzle.all_hints(solution)

  // The clues go first, since earlier hints are the likelier to be kept.
  var candidates = copy all_hints
  rng.shuffle(edit candidates)
  candidates.sort_by(hint => hint is :given(_, _))

  blank = Board(catalog, max_orderings(wanted, catalog.size))
  needed = needed_hints(catalog, wanted, blank, [], candidates)
  sparse = Puzzle { size: catalog.size, hints: all_hints.filter(hint => needed.has(hint)) }
  taken = explanation.explain(catalog, sparse) else panic("the hints were chosen to finish it")
  if grade(catalog.size, taken) != wanted { return none }
  if wanted is :expert and not needs_guesses(catalog, sparse) { return none }
  Entry { puzzle: sparse, solution, explanation: taken }
}

// Returns the candidates that the board needs besides the added hints, with none to spare. All of
// them together have to be enough.
//
// The result is what dropping each candidate in turn would leave, from the last to the first, as a
// hint never makes a puzzle harder. But halving the list (Junker's QuickXplain) lets each trial
// start from a board that's partly solved, and drops a run of spare hints in one trial.
fn needed_hints(
  catalog: Catalog,
  wanted: Difficulty,
  take start: Board,
  added: [Hint],
  candidates: [Hint],
) -> List<Hint> {
  var board = start
  for hint in added { board.add(catalog, hint) }
  if not board.settle(catalog) { panic("the hints of a solved grid reached a dead end") }
  if wanted.allows_guesses() { guessing.rule_out_wrong_guesses(edit board, catalog) }
  if board.is_full() { return [] }
  if candidates.size == 1 { return copy candidates }

  (early, late) = (candidates[..candidates.size / 2], candidates[candidates.size / 2..])
  needed_late = needed_hints(catalog, wanted, board, early, late)
  needed_hints(catalog, wanted, board, needed_late, early) + needed_late
}

fn needs_guesses(catalog: Catalog, sparse: Puzzle) -> Bool {
  var board = Board(catalog, catalog.ordering_count)
  for hint in sparse.hints { board.add(catalog, hint) }
  board.settle(catalog) and not board.is_full()
}

fn grade(size: GridSize, explanation: [Step]) -> Difficulty {
  var longest = 0
  for step in explanation {
    :deduce(deduction) = step else return :expert
    if deduction.reason is :orderings(count) { longest = max(longest, count) }
  }

  if longest <= max_orderings(Difficulty.easy, size) { return :easy }
  if longest <= max_orderings(Difficulty.medium, size) { :medium } else { :hard }
}

pub fn max_orderings(level: Difficulty, size: GridSize) -> Size {
  match level {
    :easy => max(size - 2, 1)
    :medium => max(size - 2, 1).pow(2)
    :hard | :expert => 100
  }
}
