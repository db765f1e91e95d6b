// Remembers what a line's orderings last said about some marks. While a puzzle is thinned out, one
// trial differs little from the next, and about half of the lines that it reads have been read.
import ./readings { Clues }

// An entry has a line's marks before and after. It needn't hold the clues, since the same marks
// have another place for each pair of those. No marks lead to none, so a new entry is right too.
pub type Memo<Marks> {
  pub readonly max_orderings: Size?,  // a line that has more is left until it has fewer
  entries: List<(Marks, Marks)>,
  place_bits: Int where clue_bits <= it < 32,
}

const clue_bits = 8

pub fn Memo.new<Marks: Plain>(
  max_orderings: Size?,
  no_marks: Marks,
  place_bits: Int,
) -> Memo<Marks> {
  Memo { max_orderings, entries: List.filled(1 << place_bits, (no_marks, no_marks)), place_bits }
}

// The hash has to depend on the marks alone. Its high bits are the ones that count.
pub inline fn Memo.narrowed<Marks: Plain + Equal>(
  edit self,
  clues: Clues,
  marks: Marks,
  hash: u64,
  narrow: fn() -> Marks,
) -> Marks {
  edit entry = @entries[Int(hash >> (64 - @place_bits)) ^ (16 * Int(clues[0]) + clues[1])]
  if entry.0 != marks { entry = (marks, narrow()) }
  entry.1
}
