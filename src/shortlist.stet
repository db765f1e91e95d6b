// Decides which attempts to make, and keeps the sparsest puzzle that they give.
//
// Attempts are numbered, and are made in whole batches until enough have given a puzzle of the
// right difficulty. They may finish in any order, and that never changes which puzzle is chosen.
import ./puzzle { Grid, Puzzle }
import ./thinning { Rival, Score }

// The puzzle is the sparsest of at least this many, which is also the size of a batch.
const shortlist_size = 16

// The rarest puzzle that thinning gives is a hard one of size 4, in about 1 attempt in 100. So this
// many attempts miss it less than once in 10^15 runs.
const max_attempts = 4096

// A puzzle that hasn't been explained, since only the one that's chosen needs to be.
pub data Draft { puzzle: Puzzle, solution: Grid }

pub data Attempt { number: Int, rival: Rival? }
pub type Outcome = drafted(Draft) | too_easy | outdone

pub type Shortlist {
  started: Int = 0,
  too_easy: Int = 0,
  listed: Int = 0,  // the other attempts that have finished
  pub readonly best: Draft? = none,
  pub readonly best_number: Int = 0,
}

pub fn Shortlist.new() -> Shortlist { Shortlist {} }

// Returns none if there's no attempt to make, or if that depends on those which haven't finished.
pub fn Shortlist.next_attempt(edit self) -> Attempt? {
  may_be_full = @started - @too_easy >= shortlist_size
  if @started == max_attempts or (@started % shortlist_size == 0 and may_be_full) { return none }
  @started += 1
  rival = @best.map(best => Rival { score: score(best), needs_grade: @listed < shortlist_size })
  Attempt { number: @started - 1, rival }
}

// A tie goes to the earlier attempt.
pub fn Shortlist.finish(edit self, number: Int, take outcome: Outcome) {
  if outcome is :too_easy { @too_easy += 1 } else { @listed += 1 }
  :drafted(draft) = take outcome else return
  if @best is some(best) and (score(best), @best_number) < (score(draft), number) { return }
  (@best, @best_number) = (draft, number)
}

fn score(draft: Draft) -> Score { (draft.puzzle.hints.size, draft.puzzle.given_count()) }
