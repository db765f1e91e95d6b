expect count_visible([2, 1, 4, 3, 5], :start) == 3
expect count_visible([2, 1, 4, 3, 5], :finish) == 1
expect count_visible([4, 3, 2, 1], :finish) == 4

test "a grid's hints are its clues from all four sides, and its towers" {
  hints = all_hints([[1, 2, 3], [3, 1, 2], [2, 3, 1]])
  counts = hints.filter_map(hint => if hint is :clue(clue) { some(clue.count) } else { none })
  expect counts == [3, 1, 1, 2, 2, 2, 2, 2, 2, 1, 1, 3]
  expect hints.size == 12 + 9
  expect hints.has(:given(Cell { row: 1, column: 0 }, 3))
}
