import ./puzzle { End, Line }
import ./samples { marks_of, top_row }
import ./steps { Reason }

const from_left = Clue { line: top_row, end: :start, count: 3 }
const from_right = Clue { line: top_row, end: :finish, count: 2 }
const elsewhere = Clue { ..from_left, line: Line { direction: :column, index: 0 } }
const sample = Puzzle { size: 4, hints: [:clue(from_left), :clue(from_right), :clue(elsewhere)] }

fn holds_in_row(reason: Reason, before: Str, after: Str) -> Bool {
  holds(sample, Deduction {
    line: top_row,
    reason,
    before: marks_of(before),
    after: marks_of(after),
  })
}

// The row's orderings are 1243, 1342 and 2341. So each step here removes only heights that no
// ordering has, and those that are refused just give the wrong reason for it.
test holds_in_row {
  :clue(from_left), "1234|1234|1234|1234", "12|123|1234|1234"   => true
  :clue(from_left), "1234|1234|1234|1234", "12|123|1234|123"    => false
  :clue(from_left), "1|1234|1234|1234", "1|23|1234|1234"        => false
  :clue(from_right), "1234|1234|1234|1234", "1234|1234|124|123" => true
  :clue(from_right), "1234|1234|1234|1234", "12|1234|124|123"   => false
  :clue(elsewhere), "1234|1234|1234|1234", "12|123|1234|1234"   => false
  :clue(Clue { ..from_left, count: 2 }), "1234|1234|1234|1234", "123|1234|1234|1234" => false

  :placed, "1|123|4|1234", "1|23|4|23"                          => true
  :placed, "12|123|4|1234", "12|23|4|123"                       => false
  :placed, "1|123|34|1234", "1|23|4|234"                        => false

  :only_place(4), "12|123|1234|123", "12|123|4|123"             => true
  :only_place(4), "12|123|1234|1234", "12|123|4|1234"           => false
  :only_place(4), "12|123|1234|123", "12|23|4|123"              => false
  :only_place(4), "12|123|1234|123", "12|123|34|123"            => false
  :only_place(3), "12|123|1234|123", "12|123|4|123"             => false

  :orderings(3), "1234|1234|1234|1234", "12|23|4|123"           => true
  :orderings(2), "1234|1234|1234|1234", "12|23|4|123"           => false
  :orderings(4), "1234|1234|1234|1234", "12|23|4|123"           => false
  :orderings(2), "1|1234|1234|1234", "1|23|4|23"                => true
}

expect not holds_in_row(:orderings(3), "1234|1234|1234|1234", "1|23|4|123")
