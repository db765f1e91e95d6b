import sim
import ./grader { Grader }
import ./model

fn check_against_model(entry: Entry, wanted: Difficulty) {
  sample = entry.puzzle
  expect entry.grade == wanted
  expect model.solutions(sample, model.starting_marks(sample))
    == [entry.solution.flat_map(row => row.map(height => List.filled(1, Int(height))))]
  expect Difficulty.all.first_where(level => model.finishes(sample, level)) == wanted
  expect model.needs_guesses(sample) == (wanted is :expert)
  for spare in sample.hints {
    without = Puzzle { ..sample, hints: sample.hints.filter(hint => hint != spare) }
    expect not model.finishes(without, wanted)
  }
}

test "a puzzle has one solution, the right grade and no spare hint" (
  seed: Int,
  wanted: Difficulty,
  is_larger: Bool,
) {
  size = if is_larger { 5 } else { 4 }
  var rng = random.new(seed)
  loop {
    :drafted(draft) = attempt(size, wanted, none, edit rng) else continue
    check_against_model(write_up(draft.puzzle, draft.solution), wanted)
    return
  }
}

test "the puzzle that's chosen at size 6 has one solution, the right grade and no spare hint" {
  set_time_limit(120s)
  wanted = each(Difficulty.all)
  check_against_model(set_puzzle(6, wanted, 1) else panic("no puzzle"), wanted)
}

fn check_against_grader(entry: Entry, wanted: Difficulty) {
  hints = entry.puzzle.hints
  var judge = Grader(entry.puzzle.size)
  expect entry.grade == wanted
  expect judge.needs_guesses(hints) == (wanted is :expert)
  for level in Difficulty.all {
    expect judge.finishes(hints, level) == (Int(level) >= Int(wanted))
  }

  for spare in hints {
    expect not judge.finishes(hints.filter(hint => hint != spare), wanted)
  }
}

// Half of these are of size 9, which has its own solver. Generated seeds lean toward a few small
// numbers, so the stream is drawn too.
test "a large puzzle has the right grade and no spare hint" (seed: Int) {
  set_time_limit(120s)
  var rng = random.stream(seed, Sim.below(1_000_000))
  size: GridSize = if rng.chance(0.5) { 9 } else { rng.between(6, 8) }
  wanted = Difficulty.all[rng.below(4)]
  loop {
    :drafted(draft) = attempt(size, wanted, none, edit rng) else continue
    check_against_grader(write_up(draft.puzzle, draft.solution), wanted)
    return
  }
}

test "the puzzle that's chosen at sizes 7 to 9 has the right grade and no spare hint" {
  set_time_limit(120s)
  (size, wanted) = (each(7..=9), each(Difficulty.all))
  check_against_grader(set_puzzle(size, wanted, 1) else panic("no puzzle"), wanted)
}

test "the smallest sizes only have easy puzzles" {
  size = each(1, 2, 3)
  check_against_model(set_puzzle(size, :easy, 1) else panic("no puzzle"), :easy)
  expect set_puzzle(size, each(Difficulty.medium, :hard, :expert), 1) is none
}

test "a seed repeats its puzzle, and another seed gives another" {
  size = 5
  expect set_puzzle(size, :easy, 1) == set_puzzle(size, :easy, 1)
  expect set_puzzle(size, :easy, 1) != set_puzzle(size, :easy, 2)
}

// Two unrelated grids agree in one cell of each row on average. At size 8, chance all but never
// makes them agree in half of their cells.
test "the solutions of neighbouring seeds, at all the difficulties, are unrelated" (seed: Int) {
  set_time_limit(120s)
  var earlier = List<List<puzzle.Height>>()
  for nearby in [seed -% 1, seed, seed +% 1] {
    for wanted in Difficulty.all {
      entry = set_puzzle(8, wanted, nearby) else panic("no puzzle")
      towers = entry.solution.flat_map(row => row)
      for other in earlier {
        var alike = 0
        for at, height in towers { alike += Int(height == other[at]) }
        expect alike < towers.size / 2
      }

      earlier.push(towers)
    }
  }
}

test "jobs that run at once and finish in any order give the same entry" (
  seed: Int,
  wanted: Difficulty,
  more_at_once: u8,
) {
  var agenda = Agenda { list: Shortlist() }, running = List<Job>(), rng = random.new(seed)
  loop {
    while running.size <= more_at_once % 20 and agenda.next_job() is some(job) { running.push(job) }
    if running.is_empty() { break }
    agenda.note(run(5, wanted, seed, running.swap_remove(rng.below(running.size))))
  }

  expect agenda.entry is not none and agenda.entry == set_puzzle(5, wanted, seed)
}
