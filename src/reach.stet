// Shows that a line has no ordering, without the catalog or its ranks.
//
// It fills the line a cell at a time. What can follow only depends on which heights are used so far
// and on a tally of the towers that the clues see, so orderings that agree on those share the work.
//
// src/counting.stet walks a line too, and a count of 0 would show the same. But the audit asks this
// for each cell that a clue or a line's orderings narrow, and a yes or no takes only a bit, so this
// walk does many sets at once in vectors. Counting in its place made plans 10 to 20% slower.
import ./heights { LineMarks }
import ./puzzle { GridSize, Height, is_ordering, visible }
import ./tallies { Ends, bit_of, is_seen, tally, used_by }

// Has an entry for each set of used heights. Bit t of the entry says that the cells so far can have
// those heights and the tally t.
//
// There are only 512 sets, but `add_tower` rounds its loop up to whole vectors, and so can write
// past the last. With room for any set plus any height's bit, which is at most 256, those writes
// are all in range. Nothing reads what they leave.
type Reached = [u16; 768]

pub spec fn fits_line(ends: Ends, marks: LineMarks, towers: [Height]) -> Bool {
  tallies.fits_ends(ends, towers) and every at in 0..ends.size { marks[at].has(towers[at]) }
}

spec fn has_tally(entry: u16, count: Int) -> Bool { 0 <= count < 16 and (entry >> count) & 1 == 1 }

spec fn is_reached(ends: Ends, reached: Reached, towers: [Height], cells: Int) -> Bool {
  has_tally(reached[used_by(towers, cells)], tally(ends, towers, cells))
}

pub simd fn has_no_ordering(ends: Ends, marks: LineMarks) -> Bool {
  claim if result {
    every towers: List<Height> { not fits_line(ends, marks, towers) }
  }

  var reached: Reached = [0; 768]
  reached[0] = 1
  for at in 0..ends.size {
    invariant every towers: List<Height> {
      if fits_line(ends, marks, towers) { is_reached(ends, reached, towers, at) }
    }

    var next: Reached = [0; 768]
    for shorter in 0..ends.size {
      invariant every towers: List<Height> {
        if fits_line(ends, marks, towers) and towers[at] <= shorter {
          is_reached(ends, next, towers, at + 1)
        }
      }

      if marks[at].has(shorter + 1) { add_tower(ends, shorter + 1, reached, edit next) }
    }

    reached = next
  }

  prove every towers: List<Height> {
    if tallies.fits_ends(ends, towers) {
      used_by(towers, ends.size) == tallies.all_of(ends.size)
        and tally(ends, towers, ends.size) == ends.last_tally()
    }
  } by {
    if tallies.fits_ends(ends, towers) { tallies.at_the_finish(ends, towers) }
  }

  last = ends.last_tally()
  last >= 16 or (reached[tallies.all_of(ends.size)] >> last) & 1 == 0
}

// Follows each way to fill the cells so far with a tower of this height. If a set has the height
// already, the sum is a set that's too small for its cells, and never grows to be all the heights.
inline fn add_tower(ends: Ends, height: Height, reached: Reached, edit next: Reached) {
  proved require height <= ends.size
  claim every towers: List<Height> {
    every at in 0..ends.size {
      if tallies.fits_ends(ends, towers)
          and (is_reached(ends, old next, towers, at + 1)
            or (towers[at] == height and is_reached(ends, reached, towers, at))) {
        is_reached(ends, next, towers, at + 1)
      }
    }
  }

  bit = Int(bit_of(height))
  end = (Int(tallies.all_of(ends.size)) + 1 - bit).round_up(32)
  for used in 0..end {
    invariant every set in 0..768 {
      next[set]
        == if bit <= set < used + bit {
          (old next)[set] | moved(ends, height, u16(set - bit), reached[set - bit])
        } else {
          (old next)[set]
        }
    }

    next[used + bit] |= moved(ends, height, u16(used), reached[used])
  }

  prove every towers: List<Height> {
    every at in 0..ends.size {
      if tallies.fits_ends(ends, towers)
          and (is_reached(ends, old next, towers, at + 1)
            or (towers[at] == height and is_reached(ends, reached, towers, at))) {
        is_reached(ends, next, towers, at + 1)
      }
    }
  } by {
    if tallies.fits_ends(ends, towers) { tallies.at_a_cell(ends, towers, at) }
  }
}

// By the tallest tower, the tally is all that the clue at the start will see.
inline fn moved(ends: Ends, height: Height, used: u16, entry: u16) -> u16 {
  kept = if height == ends.size and ends.start > 0 { u16(1) << ends.start } else { 0xffff }
  (if is_seen(ends, used, height) { entry <<% 1 } else { entry }) & kept
}
