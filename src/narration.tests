import random { Rng }
import sim
import ./puzzle { Hint }

// The marks needn't come from a real puzzle, so a line can have far more than most seeds give it.
fn random_marks(size: GridSize, chance: F64, edit rng: Rng) -> LineMarks {
  var marks = heights.no_marks
  for at in 0..size {
    marks[at] = Heights.only(rng.between(1, size))
    for height in 1..=size {
      if rng.chance(chance) { marks[at] = marks[at].union(Heights.only(height)) }
    }
  }

  marks
}

fn random_deduction(size: GridSize, line: Line, clues: Clues, edit rng: Rng) -> Deduction {
  (before, kept) = (random_marks(size, rng.float(), edit rng), random_marks(size, 0.7, edit rng))
  reason: steps.Reason = match rng.below(4) {
    0 => :clue(Clue { line, end: :finish, count: size })
    1 => :placed
    2 => :only_place(size)
    else => :orderings(readings.count(size, clues, heights.to_vector(before)))
  }

  // No page has a step with more orderings than this, as src/entry.stet proves.
  if reason is :orderings(count) and count > 100 {
    return random_deduction(size, line, clues, edit rng)
  }

  Deduction { line, reason, before, after: tabulate(at => before[at].within(kept[at])) }
}

// Half of these are of size 9, whose words are the longest. From step 1,000 the margin is wider.
test "any steps fit the page, and a dead end still quotes all its marks" (seed: Int) {
  var rng = random.stream(seed, Sim.below(1_000_000)), hints = List<Hint>()
  size: GridSize = if rng.chance(0.5) { 9 } else { rng.between(1, 8) }
  line = puzzle.lines(size)[rng.below(2 * size)]
  clues: Clues = [u8(rng.between(0, size)), u8(rng.between(0, size))]
  for end in End.all {
    if clues[Int(end)] > 0 {
      hints.push(:clue(Clue { line, end, count: clues[Int(end)] }))
    }
  }

  deductions = List.filled_by(4, _ => random_deduction(size, line, clues, edit rng))
  dead_end = DeadEnd { line, marks: random_marks(size, 0.6 + 0.4 * rng.float(), edit rng) }
  var taken = List.filled_by(rng.between(0, 1100), number => Step.deduce(deductions[number % 4]))
  taken.push(:guess(Guess { cell: line.cell(0), height: size, deductions, dead_end }))

  text = narrate("", Puzzle { size, hints }, taken)
  expect text.lines().all(row => row.size <= 80)
  quoted = dead_end.marks[..size].map(cell => cell.list().map(height => "{height}").join(""))
  expect text.words().list().join("").contains("marks:{quoted.join("|")}.")
}
