// Sets a puzzle: draws a solved grid, and keeps as few of its hints as the difficulty allows.
import cores
import parallel
import random { Rng }
import ./audit
import ./difficulty { Difficulty }
import ./explanation
import ./puzzle { Grid, GridSize, Puzzle }
import ./shortlist { Draft, Outcome, Shortlist }
import ./solutions
import ./squares
import ./steps { Step }
import ./thinning { Rival }

pub data Entry { puzzle: Puzzle, solution: Grid, explanation: List<Step> }

// Returns none if it can't find a puzzle that hard, as happens below size 4. Each attempt has its
// own stream of random numbers, so the result doesn't depend on the number of cores.
pub fn set_puzzle(size: GridSize, wanted: Difficulty, seed: Int) -> Entry? {
  claim if result is some(entry) { solutions.is_only_solution(entry.puzzle, entry.solution) }
  claim if result is some(entry) {
    every step in entry.explanation { audit.is_sound(entry.puzzle, step) }
  }

  shortlist = parallel.work_through(
    Shortlist(),
    cores.count(),  // Any more would be started before there was a rival for them.
    next: (edit list) => list.next_attempt(),
    run: job => {
      var rng = random.stream(seed, job.number)
      (job.number, attempt(size, wanted, job.rival, edit rng))
    },
    finish: (edit list, take done) => list.finish(done.0, take done.1),
  )

  best = explained(try shortlist.best)
  if not audit.passes(best.puzzle, best.solution, best.explanation) {
    panic("the puzzle failed its audit")
  }

  best
}

fn explained(draft: Draft) -> Entry {
  taken = explanation.explain(draft.puzzle, draft.solution)
    else panic("the hints were chosen to finish it")
  Entry { puzzle: draft.puzzle, solution: draft.solution, explanation: taken }
}

fn attempt(size: GridSize, wanted: Difficulty, rival: Rival?, edit rng: Rng) -> Outcome {
  solution = squares.random_grid(size, edit rng)
  match thinning.thin(wanted, solution, rival, edit rng) {
    :kept(hints) => :drafted(Draft { puzzle: Puzzle { size, hints }, solution })
    :too_easy => :too_easy
    :outdone => :outdone
  }
}
