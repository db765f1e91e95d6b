import ./samples { marks_of }

fn line(text: Str) -> LineVector { heights.to_vector(marks_of(text)) }

expect scan(4, line("1|1234|4|123")) == :narrowed(:placed, line("1|23|4|23"))
expect scan(3, line("12|123|12")) == :narrowed(:only_place(3), line("12|3|12"))
expect scan(3, line("12|23|13")) == :nothing
expect scan(3, line("3|1|2")) == :nothing

test "a height twice, a height with no place or a cell with no height is impossible" {
  expect scan(4, line(each("1|1|234|234", "12|12|123|123", "1|2|12|34"))) == :impossible
}
