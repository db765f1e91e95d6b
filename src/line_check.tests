import random
import ./model
import ./plain/line_check as plain_check
import ./puzzle { End, Puzzle, count_visible }
import ./samples { top_row }

// The proof only covers what it accepts. This also shows that it accepts all that it should.
test "the line check accepts just the removals that no remaining ordering supports" {
  clues = [Clue { line: top_row, end: each(End.all), count: each(1..=4) }]
  sample = Puzzle { size: 4, hints: [:clue(clues[0]), :given(top_row.cell(1), each(1..=4))] }
  marks = model.starting_marks(sample)
  left = model.remaining(sample, marks, top_row)
  var before = heights.blank_line(4)
  before[1] = Heights.only(marks[1][0])
  expect keeps_orderings(4, clues, before, heights.no_marks) == left.is_empty()
  expect has_no_ordering(4, clues, before) == left.is_empty()
  for at in 0..4 {
    for height in 1..=4 {
      var after = copy before
      after[at] = after[at].without(Heights.only(height))
      expect keeps_orderings(4, clues, before, after) == left.all(towers => towers[at] != height)
    }
  }
}

test "at every size, the line check gives the answer that trying each ordering does" {
  size = each(1..=9)
  var rng = random.new(size)
  var towers: List<Height> = List.filled_by(size, at => at + 1)
  var accepted = 0
  for _ in 0..300 {
    rng.shuffle(edit towers)
    clues = End.all
      .filter(_ => rng.chance(0.7))
      .map(end => Clue { line: top_row, end, count: count_visible(towers, end) })
    var before = heights.no_marks
    for at, height in towers {
      before[at] = Heights { bits: u16.wrap(rng.next()) }.within(Heights.up_to(size))
      if rng.chance(0.9) { before[at] = before[at].union(Heights.only(height)) }
    }

    var after = copy before
    for _ in 0..rng.between(1, 2) {
      at = rng.below(size)
      after[at] = after[at].without(Heights.only(rng.between(1, size)))
    }

    expected = plain_check.keeps_orderings(size, clues, before, after)
    expect keeps_orderings(size, clues, before, after) == expected
    accepted += Int(expected)
  }

  expect 0 < accepted < 300
}
