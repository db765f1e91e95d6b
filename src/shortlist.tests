import random
import ./puzzle { Cell, Clue, Hint, Line }

type AtOnce = Int where 1 <= it <= 40
type Percent = Int where 0 <= it <= 100

// The solution only serves to tell the drafts apart. Their scores are often tied.
fn draft_for(seed: Int, number: Int, chance: Percent) -> Draft? {
  var rng = random.stream(seed, number)
  if rng.below(100) >= chance { return none }
  clue: Hint = :clue(Clue { line: Line { direction: :row, index: 0 }, end: :start, count: 1 })
  given: Hint = :given(Cell { row: 0, column: 0 }, 1)
  hints = List.filled(rng.below(4), clue) + List.filled(rng.below(4), given)
  Draft { puzzle: Puzzle { size: 1, hints }, solution: List.filled(number, []) }
}

// Gives up whenever an attempt may, and then hides a wrong grade if it may.
fn outcome_of(seed: Int, attempt: Attempt, chance: Percent) -> Outcome {
  draft = draft_for(seed, attempt.number, chance) else {
    return if attempt.rival is some(rival) and not rival.needs_grade { :outdone } else { :too_easy }
  }

  if attempt.rival is some(rival) and score(draft) >= rival.score {
    :outdone
  } else {
    :drafted(draft)
  }
}

test "attempts that run at once and finish in any order choose what whole batches would" (
  seed: Int,
  at_once: AtOnce,
  chance: Percent,
) {
  var drafts = List<Draft>(), made = 0
  while drafts.size < 16 and made < 4096 {
    for number in made..made + 16 {
      if draft_for(seed, number, chance) is some(draft) { drafts.push(draft) }
    }

    made += 16
  }

  var list = Shortlist(), running = List<Attempt>(), rng = random.new(seed)
  loop {
    while running.size < at_once and list.next_attempt() is some(attempt) { running.push(attempt) }
    if running.is_empty() { break }
    done = running.swap_remove(rng.below(running.size))
    list.finish(done.number, outcome_of(seed, done, chance))
  }

  expect list.started == made
  expect list.best == drafts.min_by(draft => score(draft))
}
