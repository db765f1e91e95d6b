import ./model

type SmallSize = Int where 1 <= it <= 6
type Count = Int where 1 <= it <= 6
type Change = clue(End, Count) | remove(List<(u8, u8)>) | place(u8, u8)

fn as_ints(towers: [Height]) -> List<Int> { towers.map(height => Int(height)) }

test "it agrees with a plain list of orderings" (size: SmallSize, changes: List<Change>) {
  catalog = Catalog(size)
  var set = Orderings.all(catalog), expected = model.orderings(size)
  var marks = heights.blank_line(size)
  for change in changes {
    match change {
      :clue(end, count) => {
        set.keep_clue(catalog, end, count)
        expected.retain(
          line => model.seen(if end is :start { line } else { line.reversed() }) == count
        )
      }
      :remove(towers) => for (a, b) in towers.first_items(6) {
        (at, height) = (Int(a) % size, Int(b) % size + 1)
        marks[at] = marks[at].without(Heights.only(height))
        expected.retain(line => line[at] != height)
      }
      :place(a, b) => {
        (at, height) = (Int(a) % size, Int(b) % size + 1)
        marks[at] = marks[at].within(Heights.only(height))
        expected.retain(line => line[at] == height)
      }
    }

    set.keep_marks(catalog, marks)
    expect set.count() == expected.size
    expect set.list(catalog).map(line => as_ints(line)) == expected
    supported = set.supported(catalog)
    for at in 0..size {
      expect as_ints(supported[at].list()) == Set.of(expected.map(line => line[at])).keys().sorted()
    }
  }
}

test "the last rank of the largest size survives" {
  catalog = Catalog(9)
  var set = Orderings.all(catalog)
  expect set.count() == 362_880
  set.keep_clue(catalog, :finish, 9)
  expect set.list(catalog) == [[9, 8, 7, 6, 5, 4, 3, 2, 1]]
}
