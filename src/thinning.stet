// Thins out a solved grid's hints, until none can be spared at some difficulty.
import random { Rng }
import ./difficulty { Difficulty }
import ./heights { LineBits }
import ./puzzle { Grid, Hint, max_size }
import ./solver { Solver }

// A hint goes by its place in `hints`.
type Thinning {
  hints: List<Hint>,
  solution: [LineBits; max_size],
  may_guess: Bool,
  needed: List<u8> = [],
}

// Returns what's left after trying to drop each hint in turn, in a random order. The given towers
// are tried first, so that clues are the likelier to be kept.
pub fn needed_hints(wanted: Difficulty, solution: Grid, edit rng: Rng) -> List<Hint> {
  size = solution.size
  var work = Thinning {
    hints: puzzle.all_hints(solution),
    solution: solver.solved_marks(solution),
    may_guess: wanted.allows_guesses(),
  }

  var order = List.filled_by(work.hints.size, number => u8(number))
  rng.shuffle(edit order)
  candidates =
    order.filter(number => number < 4 * size) + order.filter(number => number >= 4 * size)
  var blank = Solver(size, wanted.max_orderings(size))
  work.keep_needed(edit blank, candidates)
  work.needed.sort()
  work.needed.map(number => work.hints[number])
}

// Adds to `needed` the candidates that the solver needs besides the hints that it has, with none to
// spare. All of them together have to be enough.
//
// The result is what dropping each candidate in turn would leave, from the last to the first, as a
// hint never makes a puzzle harder. But halving the list (Junker's QuickXplain) lets each trial
// start from marks that are partly solved, and drops a run of spare hints in one trial.
simd fn Thinning.keep_needed(edit self, edit known: Solver, candidates: [u8]) {
  if not known.settle() { panic("the hints of a solved grid reached a dead end") }

  // Guesses cost so much that it's quicker to leave them until a single hint is in question.
  if @may_guess and candidates.size == 1 { known.rule_out_wrong_guesses(@solution) }
  if known.is_full() { return }
  if candidates.size == 1 {
    @needed.push(candidates[0])
    return
  }

  (early, late) = (candidates[..candidates.size / 2], candidates[candidates.size / 2..])
  var with_early = copy known
  for number in early { with_early.add(@hints[number]) }
  first_late = @needed.size
  @keep_needed(edit with_early, late)
  for number in @needed[first_late..] { known.add(@hints[number]) }
  @keep_needed(edit known, early)
}
