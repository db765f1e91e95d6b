import ./model
import ./puzzle { End, Line, Puzzle }

const top_row = Line { direction: :row, index: 0 }

// The proof only covers what it accepts. This also shows that it accepts all that it should.
test "it accepts just the removals that no remaining ordering supports" {
  clues = [Clue { line: top_row, end: each(End.all), count: each(1..=4) }]
  sample = Puzzle { size: 4, hints: [:clue(clues[0]), :given(top_row.cell(1), each(1..=4))] }
  marks = model.starting_marks(sample)
  left = model.remaining(sample, marks, top_row)
  var before = heights.blank_line(4)
  before[1] = Heights.only(marks[1][0])
  expect keeps_orderings(4, clues, before, heights.no_marks) == left.is_empty()
  for at in 0..4 {
    for height in 1..=4 {
      var after = copy before
      after[at] = after[at].without(Heights.only(height))
      expect keeps_orderings(4, clues, before, after) == left.all(towers => towers[at] != height)
    }
  }
}
