// Thins out a solved grid's hints, until none can be spared at some difficulty.
import random { Rng }
import ./difficulty { Difficulty }
import ./memo { Memo }
import ./nine_solver { NineSolver }
import ./puzzle { Grid, GridSize, Hint, max_size }
import ./small_solver { SmallSolver }
import ./solver { Solver }

// How many hints a puzzle has, and how many of those are given towers. Less is better.
pub type Score = (Int, Int)

// A puzzle to beat. One that can't beat it is given up, as soon as it's known not to be too easy or
// at once if that doesn't matter.
pub data Rival { score: Score, needs_grade: Bool }

pub type Thinned = kept(List<Hint>) | too_easy | outdone

const few_clues = 8

// A hint goes by its place in `hints`.
type Thinning<S: Solver> {
  size: GridSize,
  wanted: Difficulty,
  rival: Rival?,
  hints: List<Hint>,
  clue_count: Size,  // the clues come first, in both lists
  candidates: List<u8>,
  needed: List<u8> = [],
  needed_givens: Int = 0,
  blank: S,
  solved: S,
  memo: Memo<S.LineForm>,
}

// Returns what's left after trying to drop each hint in turn, in a random order. The given towers
// are tried first, so that clues are the likelier to be kept.
pub fn thin(wanted: Difficulty, solution: Grid, rival: Rival?, edit rng: Rng) -> Thinned {
  if solution.size == max_size {
    return thin_with(NineSolver(), wanted, solution, rival, edit rng)
  }

  thin_with(SmallSolver(solution.size), wanted, solution, rival, edit rng)
}

fn thin_with<S: Solver>(
  blank: S,
  wanted: Difficulty,
  solution: Grid,
  rival: Rival?,
  edit rng: Rng,
) -> Thinned {
  hints = puzzle.all_hints(solution)
  clue_count = 4 * solution.size
  var order = List.filled_by(hints.size, number => u8(number))
  rng.shuffle(edit order)
  candidates =
    order.filter(number => number < clue_count) + order.filter(number => number >= clue_count)

  var solved = copy blank, start = copy blank
  for hint in hints[clue_count..] { solved.add(hint) }
  memo = blank.new_memo(wanted.max_orderings(solution.size), wanted.allows_guesses())
  var work = Thinning {
    size: solution.size,
    wanted,
    rival,
    hints,
    clue_count,
    candidates,
    blank,
    solved,
    memo,
  }

  if not work.keep_needed(edit start, 0, order.size) { return :outdone }
  if work.is_too_easy_with([]) { return :too_easy }
  work.needed.sort()
  :kept(work.needed.map(number => work.hints[number]))
}

// Adds to `needed` those of a range of candidates that the solver needs besides the hints that it
// has, with none to spare. All of them together have to be enough. It returns false if it gives up.
//
// The result is what dropping each candidate in turn would leave, from the last to the first, as a
// hint never makes a puzzle harder. But halving the range (Junker's QuickXplain) lets each trial
// start from marks that are partly solved, and drops a run of spare hints in one trial.
simd fn Thinning.keep_needed<S: Solver>(edit self, edit known: S, first: Size, end: Size) -> Bool {
  // Many clues are hardly ever spare together, and what follows without them is soon out of date.
  is_worth_settling = end - first <= few_clues or first >= @clue_count
  if is_worth_settling and not known.settle(edit @memo) {
    panic("the hints of a solved grid reached a dead end")
  }

  // Guesses cost so much that it's quicker to leave them until a single hint is in question.
  is_single = end == first + 1
  if is_single and @wanted.allows_guesses() { known.rule_out_wrong_guesses(edit @memo, @solved) }
  if known.is_full() { return true }
  if is_single { return @keep(first) }

  middle = (first + end) / 2
  var with_early = copy known
  for number in @candidates[first..middle] { with_early.add(@hints[number]) }
  first_late = @needed.size
  if not @keep_needed(edit with_early, middle, end) { return false }
  for number in @needed[first_late..] { known.add(@hints[number]) }
  @keep_needed(edit known, first, middle)
}

// Keeps a candidate, and returns false if it's time to give up.
fn Thinning.keep<S: Solver>(edit self, place: Size) -> Bool {
  @needed.push(@candidates[place])
  @needed_givens += Int(@hints[@candidates[place]] is :given(_, _))
  rival = @rival else return true
  if (@needed.size, @needed_givens) < rival.score { return true }

  // If it's hard enough with all the candidates that are left, it is with fewer. Otherwise the
  // grade can only be known at the end.
  @rival = none
  rival.needs_grade and @is_too_easy_with(@candidates[..place])
}

// The explanation always takes the easiest step, and so stays within any level that finishes.
simd fn Thinning.is_too_easy_with<S: Solver>(self, more: [u8]) -> Bool {
  level = @wanted.easier() else return false

  // A puzzle only needs guesses if no deductions finish it, even those that are too long to print.
  limit = if @wanted.allows_guesses() { none } else { some(level.max_orderings(@size)) }
  var trial = copy @blank, memo = @blank.new_memo(limit, false)
  for number in @needed { trial.add(@hints[number]) }
  for number in more { trial.add(@hints[number]) }
  trial.settle(edit memo) and trial.is_full()
}
