type Small = u8 where it <= 10

fn differ(a: Int, b: Int) -> Bool { a != b }

// The hash is as bad as it can be for some pairs of marks, so entries are often replaced.
test "a memo returns what would be worked out" (asked: List<(Small, Small, u8)>) {
  var memo = Memo(none, false, 0)
  for (start, finish, marks) in asked + asked {
    expected = Int(marks) * (1 + 100 * Int(start) + finish)
    hash = u64(marks % 3) << 56
    expect memo.narrowed([start, finish], Int(marks), hash, differ, () => expected) == expected
  }
}

test "a memo doesn't work the same line out twice" {
  var memo = Memo(none, false, 0)
  expect memo.narrowed([2, 3], 7, 99, differ, () => 5) == 5
  expect memo.narrowed([3, 2], 7, 99, differ, () => 6) == 6
  expect memo.narrowed([2, 3], 7, 99, differ, () => panic("it forgot")) == 5
}
