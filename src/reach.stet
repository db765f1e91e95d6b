// Shows that a line has no ordering, without the catalog or its ranks.
//
// It fills the line a cell at a time. What can follow only depends on which heights are used so far
// and on a tally of the towers that the clues see, so orderings that agree on those share the work.
import ./heights { Heights, LineMarks }
import ./puzzle { GridSize, Height, is_ordering, seen_from_start, visible }

// A clue's count, or 0 if there's none.
pub type Count = Int where 0 <= it <= puzzle.max_size
pub data Ends { size: GridSize, start: Count, finish: Count }

// Has an entry for each set of used heights, in which bit h - 1 is height h. Bit t of the entry
// says that the cells so far can have those heights and the tally t. The last 256 entries are never
// read.
type Tallies = [u16; 768]

pub spec fn matches(ends: Ends, towers: [Height]) -> Bool {
  is_ordering(ends.size, towers)
    and (ends.start == 0 or visible(towers, :start) == ends.start)
    and (ends.finish == 0 or visible(towers, :finish) == ends.finish)
}

pub simd fn has_no_ordering(ends: Ends, marks: LineMarks) -> Bool {
  var reached: Tallies = [0; 768]
  reached[0] = 1
  for at in 0..ends.size {
    var next: Tallies = [0; 768]
    for height in 1..=ends.size {
      if marks[at].has(height) { add_tower(ends, height, reached, edit next) }
    }

    reached = next
  }

  (reached[(1 << ends.size) - 1] >> last_tally(ends)) & 1 == 0
}

inline fn add_tower(ends: Ends, height: Height, reached: Tallies, edit next: Tallies) {
  bit = 1 << (height - 1)
  all = 1 << ends.size
  below = u16(if ends.start > 0 { bit } else { 0 })
  above = u16(if ends.finish > 0 { all - 2 * bit } else { all })
  kept = if height == ends.size and ends.start > 0 { u16(1) << ends.start } else { 0xffff }
  for used in 0..(all - bit).round_up(32) {
    tallies = reached[used]
    shows = (u16.wrap(used) < below) | (u16.wrap(used) >= above)
    next[used + bit] |= (if shows { tallies <<% 1 } else { tallies }) & kept
  }
}

fn last_tally(ends: Ends) -> Int {
  min(ends.start + ends.finish - Int(ends.start > 0 and ends.finish > 0), 15)
}
