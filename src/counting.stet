// Counts a line's orderings for the audit, without the catalog or its ranks.
//
// It fills the line a cell at a time. The ways to go on only depend on the heights that are used so
// far and on their tally, as src/tallies.stet describes, so each pair of those is counted once.
//
// The audit only needs this for the count that a step prints. To show that a line has no ordering,
// it uses the quicker walk in src/reach.stet, which can't count.
part proofs/counting

import ./heights { Heights, LineMarks }
import ./line_check { are_from }
import ./puzzle { Clue, GridSize, Height, is_ordering, max_size }
import ./reach
import ./tallies { Ends, bit_of, is_seen, tally, used_by }

type CellCount = Int where 0 <= it <= max_size

// How many of the towers so far either clue sees.
type Tally = Int where 0 <= it <= max_size

// Has one more than the number of ways for each set of used heights and each tally, or else 0.
type Known = [[u32; max_size + 1]; 1 << max_size]

// Tries every way to give each cell a height, and counts those that are orderings which remain.
pub spec fn remaining(size: GridSize, clues: [Clue], marks: LineMarks) -> Int {
  starting_with(size, clues, marks, [], size)
}

// The same, of those that start with these towers, and whose next is no taller than `up_to`.
spec fn starting_with(
  size: GridSize,
  clues: [Clue],
  marks: LineMarks,
  start: [Height],
  up_to: Int,
) -> Int {
  decreases (size - start.size, up_to)

  if start.size >= size { return Int(line_check.remains(size, clues, marks, start)) }
  if not 1 <= up_to <= size { return 0 }
  starting_with(size, clues, marks, start, up_to - 1)
    + starting_with(size, clues, marks, start + [up_to], size)
}

pub fn count(size: GridSize, clues: [Clue], marks: LineMarks) -> Int {
  claim result == remaining(size, clues, marks)

  ends = line_check.ends_of(size, clues)
  proof counts_agree(ends, clues, marks, [], size)

  // No ordering fits an end that has two different clues.
  if clues.any(clue => ends.at(clue.end) != clue.count) { return 0 }
  var known: Known = [[0; max_size + 1]; 1 << max_size]
  ways_to_go_on(ends, marks, 0, 0, 0, edit known)
}

fn ways_to_go_on(
  ends: Ends,
  marks: LineMarks,
  cells: CellCount,
  used: u16,
  seen: Tally,
  edit known: Known,
) -> u32 {
  proved require used < 512 and used.count_ones() == cells and is_right(ends, marks, known)
  claim result == ways(ends, marks, cells, used, seen, ends.size)
  claim is_right(ends, marks, known)

  if cells >= ends.size { return u32(Int(seen == ends.last_tally())) }
  if known[used][seen] > 0 { return known[used][seen] - 1 }
  var total: u32 = 0
  for shorter in 0..ends.size {
    // The total has the ways whose next tower is one of the heights that have been tried.
    invariant total == ways(ends, marks, cells, used, seen, shorter)

    height = shorter + 1
    if can_be_next(ends, marks[cells], used, seen, height) {
      now_seen = seen + Int(is_seen(ends, used, height))
      total += ways_to_go_on(ends, marks, cells + 1, used | bit_of(height), now_seen, edit known)
    }
  }

  known[used][seen] = total + 1
  total
}

// By the tallest tower, the tally is all that the clue at the start will see.
inline fn can_be_next(ends: Ends, marks: Heights, used: u16, seen: Tally, height: Height) -> Bool {
  marks.has(height)
    and used & bit_of(height) == 0
    and (height < ends.size or ends.start == 0 or seen + 1 == ends.start)
}
