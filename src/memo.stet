// Remembers what a line's orderings last said about some marks. While a puzzle is thinned out, one
// trial differs little from the next, and a third to a half of the lines that it reads are repeats.
import ./readings { Clues }

// An entry has a line's marks before and after, in the form that the solver holds them in. It
// needn't hold the clues, since the same marks have another place for each pair of those. No marks
// lead to none, so a new entry is right too.
pub type Memo<LineForm> {
  pub readonly max_orderings: Size?,  // a line that has more is left until it has fewer
  entries: List<(LineForm, LineForm)>,
  place_bits: Int where clue_bits <= it < 32,
}

const clue_bits = 8

// Guesses read many more lines. A larger memo than these costs as much to clear as it saves.
pub fn Memo.new<LineForm: Plain>(
  max_orderings: Size?,
  for_guesses: Bool,
  no_marks: LineForm,
) -> Memo<LineForm> {
  place_bits = if for_guesses { 10 } else { clue_bits }
  entries = List.filled(1 << place_bits, (no_marks, no_marks))
  Memo { max_orderings, entries, place_bits }
}

// The hash has to depend on the marks alone. Its high bits are the ones that count. The caller
// compares the marks, since `!=` would go through a vector a lane at a time.
pub inline fn Memo.narrowed<LineForm: Plain>(
  edit self,
  clues: Clues,
  marks: LineForm,
  hash: u64,
  differ: fn(LineForm, LineForm) -> Bool,
  narrow: fn() -> LineForm,
) -> LineForm {
  edit entry = @entries[Int(hash >> (64 - @place_bits)) ^ (16 * Int(clues[0]) + clues[1])]
  if differ(entry.0, marks) { entry = (marks, narrow()) }
  entry.1
}
