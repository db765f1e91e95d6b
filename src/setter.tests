import ./model

// The grades, as README.md gives them.
fn is_within(sample: Puzzle, level: Difficulty) -> Bool {
  short = max(sample.size - 2, 1)
  match level {
    :easy => model.finishes_within(sample, short)
    :medium => model.finishes_within(sample, short * short)
    :hard => model.finishes_within(sample, 1_000_000)
    :expert => model.finishes_by_guessing(sample)
  }
}

fn check_against_model(entry: Entry, wanted: Difficulty) {
  sample = entry.puzzle
  expect entry.grade == wanted
  expect model.solutions(sample, model.starting_marks(sample))
    == [entry.solution.flat_map(row => row.map(height => List.filled(1, Int(height))))]
  expect Difficulty.all.first_where(level => is_within(sample, level)) == wanted
  for spare in sample.hints {
    without = Puzzle { ..sample, hints: sample.hints.filter(hint => hint != spare) }
    expect not is_within(without, wanted)
  }
}

test "a puzzle has one solution, the right grade and no spare hint" (
  seed: Int,
  wanted: Difficulty,
  is_larger: Bool,
) {
  size = if is_larger { 5 } else { 4 }
  var rng = random.new(seed)
  loop {
    :drafted(draft) = attempt(size, wanted, none, edit rng) else continue
    check_against_model(write_up(draft.puzzle, draft.solution), wanted)
    return
  }
}

test "the same holds of the puzzle that's chosen, at size 6" {
  set_time_limit(120s)
  wanted = each(Difficulty.all)
  check_against_model(set_puzzle(6, wanted, 1) else panic("no puzzle"), wanted)
}

test "the smallest sizes only have easy puzzles" {
  size = each(1, 2, 3)
  check_against_model(set_puzzle(size, :easy, 1) else panic("no puzzle"), :easy)
  expect set_puzzle(size, :medium, 1) is none
}

test "a seed repeats its puzzle, and another seed gives another" {
  size = 5
  expect set_puzzle(size, :easy, 1) == set_puzzle(size, :easy, 1)
  expect set_puzzle(size, :easy, 1) != set_puzzle(size, :easy, 2)
}

test "jobs that run at once and finish in any order give the same entry" (
  seed: Int,
  wanted: Difficulty,
  more_at_once: u8,
) {
  var agenda = Agenda { list: Shortlist() }, running = List<Job>(), rng = random.new(seed)
  loop {
    while running.size <= more_at_once % 20 and agenda.next_job() is some(job) { running.push(job) }
    if running.is_empty() { break }
    agenda.note(run(5, wanted, seed, running.swap_remove(rng.below(running.size))))
  }

  expect agenda.entry is not none and agenda.entry == set_puzzle(5, wanted, seed)
}
