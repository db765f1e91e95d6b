// Thins out a solved grid's hints, until none can be spared at some difficulty.
import random { Rng }
import ./difficulty { Difficulty }
import ./memo { Memo }
import ./nine_solver { NineSolver }
import ./puzzle { Grid, Hint, max_size }
import ./small_solver { SmallSolver }
import ./solver { Solver }

// A hint goes by its place in `hints`.
type Thinning<S: Solver> {
  hints: List<Hint>,
  solved: S,
  memo: Memo<S.Marks>,
  may_guess: Bool,
  needed: List<u8> = [],
}

// Returns what's left after trying to drop each hint in turn, in a random order, or none if that
// puzzle is too easy. The given towers are tried first, so that clues are the likelier to be kept.
pub fn thin(wanted: Difficulty, solution: Grid, edit rng: Rng) -> List<Hint>? {
  if solution.size == max_size { return thin_with(NineSolver(), wanted, solution, edit rng) }
  thin_with(SmallSolver(solution.size), wanted, solution, edit rng)
}

fn thin_with<S: Solver>(
  blank: S,
  wanted: Difficulty,
  solution: Grid,
  edit rng: Rng,
) -> List<Hint>? {
  (size, hints) = (solution.size, puzzle.all_hints(solution))
  clue_count = 4 * size
  var order = List.filled_by(hints.size, number => u8(number))
  rng.shuffle(edit order)
  candidates =
    order.filter(number => number < clue_count) + order.filter(number => number >= clue_count)

  solved = with_hints(blank, hints[clue_count..])
  var work = Thinning {
    hints,
    solved,
    memo: blank.new_memo(wanted),
    may_guess: wanted.allows_guesses(),
  }

  var start = copy blank
  work.keep_needed(edit start, candidates)
  work.needed.sort()
  needed = work.needed.map(number => work.hints[number])

  // The explanation always takes the easiest step, and so stays within any level that finishes.
  if wanted.easier() is some(level) {
    var trial = with_hints(blank, needed), memo = blank.new_memo(level)
    if trial.settle(edit memo) and trial.is_full() { return none }
  }

  needed
}

simd fn with_hints<S: Solver>(take start: S, hints: [Hint]) -> S {
  var solver = start
  for hint in hints { solver.add(hint) }
  solver
}

// Adds to `needed` the candidates that the solver needs besides the hints that it has, with none to
// spare. All of them together have to be enough.
//
// The result is what dropping each candidate in turn would leave, from the last to the first, as a
// hint never makes a puzzle harder. But halving the list (Junker's QuickXplain) lets each trial
// start from marks that are partly solved, and drops a run of spare hints in one trial.
simd fn Thinning.keep_needed<S: Solver>(edit self, edit known: S, candidates: [u8]) {
  if not known.settle(edit @memo) { panic("the hints of a solved grid reached a dead end") }

  // Guesses cost so much that it's quicker to leave them until a single hint is in question.
  if @may_guess and candidates.size == 1 { known.rule_out_wrong_guesses(edit @memo, @solved) }
  if known.is_full() { return }
  if candidates.size == 1 {
    @needed.push(candidates[0])
    return
  }

  (early, late) = (candidates[..candidates.size / 2], candidates[candidates.size / 2..])
  var with_early = copy known
  for number in early { with_early.add(@hints[number]) }
  first_late = @needed.size
  @keep_needed(edit with_early, late)
  for number in @needed[first_late..] { known.add(@hints[number]) }
  @keep_needed(edit known, early)
}
