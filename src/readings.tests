import random
import ./heights { Heights, LineMarks }
import ./model
import ./plain/catalog as plain_catalog
import ./plain/orderings as plain_orderings
import ./puzzle { Height }
import ./samples { SizeBetween }

type SmallCount = Int where 1 <= it <= 6
type Change = clue(End, SmallCount) | remove(List<(u8, u8)>) | place(u8, u8)

fn as_ints(towers: [Height]) -> List<Int> { towers.map(height => Int(height)) }

fn as_digits(towers: [Int]) -> Int {
  towers.map(h => "{h}").join("").parse_digits(10) else panic("no digits")
}

fn blank(size: GridSize) -> LineVector { heights.to_vector(heights.blank_line(size)) }

fn check(size: GridSize, clues: Clues, marks: LineMarks, expected: [List<Int>]) {
  bits = heights.to_vector(marks)
  expect count(size, clues, bits) == expected.size
  expect list(size, clues, bits) == expected.map(towers => as_digits(towers))
  var used: LineVector = [0; lanes]
  for towers in expected {
    for at, height in towers { used[at] |= u16(1) << height }
  }

  expect supported(size, clues, bits) == used
}

test "a line's readings agree with a plain list of its orderings" (
  size: SizeBetween<1, 6>,
  changes: List<Change>,
) {
  var fitting = model.orderings(size), marks = heights.blank_line(size), clues: Clues = [0, 0]
  for change in changes {
    match change {
      :clue(end, seen) => {
        add_clue(edit clues[Int(end)], u8(seen))
        fitting.retain(
          line => model.seen(if end is :start { line } else { line.reversed() }) == seen
        )
      }
      :remove(towers) => for (a, b) in towers.first_items(6) {
        (at, height) = (Int(a) % size, Int(b) % size + 1)
        marks[at] = marks[at].without(Heights.only(height))
        fitting.retain(line => line[at] != height)
      }
      :place(a, b) => {
        (at, height) = (Int(a) % size, Int(b) % size + 1)
        marks[at] = marks[at].within(Heights.only(height))
        fitting.retain(line => line[at] == height)
      }
    }

    check(size, clues, marks, fitting)
  }
}

test "at every size and with every pair of clues, the readings agree with the plain bitsets" {
  plain = plain_catalog.Catalog(each(1..=9))
  var rng = random.new(1)
  for pair in 0..100 {
    clues: Clues = [u8(pair / 10), u8(pair % 10)]
    var set = plain_orderings.Orderings.all(plain), marks = heights.blank_line(plain.size)
    for end in End.all {
      if clues[Int(end)] > 0 { set.keep_clue(plain, end, clues[Int(end)]) }
    }

    // Marks go one at a time, until no ordering is left.
    while set.count() > 0 {
      at = rng.below(plain.size)
      marks[at] = marks[at].without(Heights.only(1 + rng.below(plain.size)))
      set.keep_marks(plain, marks)
      bits = heights.to_vector(marks)
      expect count(plain.size, clues, bits) == set.count()
      expect supported(plain.size, clues, bits) == heights.to_vector(set.supported(plain))
      if set.count() < 20 {
        check(plain.size, clues, marks, set.list(plain).map(t => as_ints(t)))
      }
    }

    check(plain.size, clues, marks, [])
  }
}

test "at the largest size, the clues' counts are the Stirling numbers of the first kind" {
  for at, expected in [362_880, 40_320, 109_584, 118_124, 67_284, 22_449, 4536, 546, 36, 1] {
    expect count(9, [u8(at), 0], blank(9)) == expected
    expect count(9, [0, u8(at)], blank(9)) == expected
  }

  var marks = blank(9)
  marks[each(0..9)] = u16(1) << each(1..=9)
  expect count(9, [0, 0], marks) == 40_320
}

expect list(9, [0, 9], blank(9)) == [987_654_321]

test "a clue by itself keeps tall towers away from its end" {
  expect heights.to_marks(allowed_by(5, :start, 4))[..5].map(marks => marks.list())
    == [[1, 2], [1, 2, 3], [1, 2, 3, 4], [1, 2, 3, 4, 5], [1, 2, 3, 4, 5]]
  expect heights.to_marks(allowed_by(4, :finish, 2))[..4].map(marks => marks.list())
    == [[1, 2, 3, 4], [1, 2, 3, 4], [1, 2, 4], [1, 2, 3]]
}
