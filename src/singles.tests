// Reads marks such as "12 3 123".
fn marks_of(text: Str) -> LineBits {
  var marks = heights.no_marks
  for at, word in text.words().list() {
    for digit in word.bytes { marks[at] = marks[at].union(Heights.only(Int(digit - '0'))) }
  }

  heights.to_bits(marks)
}

expect scan(4, marks_of("1 1234 4 123")) == :narrowed(:placed, marks_of("1 23 4 23"))
expect scan(3, marks_of("12 123 12")) == :narrowed(:only_place(3), marks_of("12 3 12"))
expect scan(3, marks_of("12 23 13")) == :nothing
expect scan(3, marks_of("3 1 2")) == :nothing

test "a height twice, a height with no place or a cell with no height is impossible" {
  expect scan(4, marks_of(each("1 1 234 234", "12 12 123 123", "1 2 12 34"))) == :impossible
}
