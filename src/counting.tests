import random
import ./model
import ./puzzle { End, Puzzle }
import ./samples { top_row }

test "the audit counts as many orderings of a line as the model lists" (size: GridSize, seed: Int) {
  var rng = random.new(seed), marks = heights.no_marks
  clues = List.filled_by(rng.below(4), _ => {
    Clue { line: top_row, end: End.all[rng.below(2)], count: rng.between(1, min(size, 4)) }
  })

  for at in 0..size {
    for _ in 0..5 {
      marks[at] = marks[at].union(Heights.only(rng.between(1, size)))
    }
  }

  sample = Puzzle { size, hints: clues.map(clue => :clue(clue)) }
  plain_marks = marks.map(cell => cell.list().map(height => Int(height)))
  expect count(size, clues, marks) == model.remaining(sample, plain_marks, top_row).size
}

test "a blank line of nine has 9! orderings, and a clue leaves a Stirling number of them" {
  expect count(9, [], heights.blank_line(9)) == 362_880
  end = each(End.all)
  for at, expected in [40_320, 109_584, 118_124, 67_284, 22_449, 4536, 546, 36, 1] {
    expect count(9, [Clue { line: top_row, end, count: at + 1 }], heights.blank_line(9)) == expected
  }
}
