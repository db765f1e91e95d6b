// Sets a puzzle: draws a solved grid, and keeps as few of its hints as the difficulty allows.
import cores
import parallel
import random { Rng }
import ./difficulty { Difficulty }
import ./entry { Entry, write_up }
import ./puzzle { GridSize, Puzzle }
import ./shortlist { Attempt, Draft, Outcome, Shortlist }
import ./squares
import ./thinning { Rival }

// A job and its result have the number of the attempt that they're about.
type Job = try_grid(Attempt) | finish_draft(Int, Draft)
type Done = tried(Int, Outcome) | finished(Int, Entry)

type Agenda {
  list: Shortlist,
  finishing: Int? = none,  // the latest draft to be given out
  entry: Entry? = none,
}

// Returns none if it can't find a puzzle that hard, as happens below size 4. Each attempt has its
// own stream of random numbers, so the result doesn't depend on the number of cores.
pub fn set_puzzle(size: GridSize, wanted: Difficulty, seed: Int) -> Entry? {
  claim if result is some(entry) { entry.puzzle.size == size and entry.grade == wanted }

  agenda = parallel.work_through(
    Agenda { list: Shortlist() },
    cores.count(),  // Any more attempts would be given out before there was a rival for them.
    next: (edit agenda) => agenda.next_job(),
    run: job => run(size, wanted, seed, job),
    finish: (edit agenda, take done) => agenda.note(done),
  )

  chosen = try take agenda.entry
  if chosen.puzzle.size != size or chosen.grade != wanted {
    panic("the puzzle isn't of the size and difficulty that it was set for")
  }

  chosen
}

// A core that has no attempt to make writes up the best draft so far. The attempts that are still
// running seldom beat it, so it's usually ready when they end.
fn Agenda.next_job(edit self) -> Job? {
  if @list.next_attempt() is some(attempt) { return :try_grid(attempt) }
  if @finishing == @list.best_number { return none }
  draft = try @list.best
  @finishing = @list.best_number
  :finish_draft(@list.best_number, draft)
}

fn Agenda.note(edit self, take done: Done) {
  match take done {
    :tried(number, outcome) => @list.finish(number, outcome)
    :finished(number, entry) => if number == @list.best_number { @entry = entry }
  }
}

fn run(size: GridSize, wanted: Difficulty, seed: Int, take job: Job) -> Done {
  match take job {
    :try_grid(given) => {
      var rng = random.stream(seed, first_stream(wanted) + given.number)
      :tried(given.number, attempt(size, wanted, given.rival, edit rng))
    }
    :finish_draft(number, draft) => :finished(number, write_up(draft.puzzle, draft.solution))
  }
}

// Each difficulty has its own run of a seed's streams, far longer than its attempts can use, so
// that they draw unrelated grids. Changing one of these changes that difficulty's pages.
//
// Medium comes first because all four once shared the streams from 0. Its pages had to stay as they
// were, so it kept those streams.
table first_stream(wanted: Difficulty) -> Int {
  :medium => 0
  :easy   => 1 << 32
  :hard   => 2 << 32
  :expert => 3 << 32
}

fn attempt(size: GridSize, wanted: Difficulty, rival: Rival?, edit rng: Rng) -> Outcome {
  solution = squares.random_grid(size, edit rng)
  match thinning.thin(wanted, solution, rival, edit rng) {
    :kept(hints) => :drafted(Draft { puzzle: Puzzle { size, hints }, solution })
    :too_easy => :too_easy
    :outdone => :outdone
  }
}
