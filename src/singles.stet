// The deductions that need no bitsets, as they only use the rule that a line has each height once.
import masks
import ./heights { Heights, LineVector, lanes }
import ./puzzle { GridSize }
import ./steps { Reason }

pub type Finding = narrowed(Reason, LineVector) | impossible | nothing

// Apart from `own`, each of these has the same heights in every lane.
data Survey {
  own: LineVector,       // a cell's height, if it's the cell's only mark
  placed: LineVector,    // all of those
  anywhere: LineVector,  // the heights that any cell has
  repeated: LineVector,  // and that several have
}

// Finds the one step that a reader takes next.
pub inline fn scan(size: GridSize, marks: LineVector) -> Finding {
  Survey { own, placed, anywhere, repeated } = survey(marks)
  is_placed_twice = masks.bitmask_x16(k => own[k] != 0).count_ones() > placed[0].count_ones()
  if is_placed_twice or anywhere[0] != Heights.up_to(size).bits { return :impossible }

  var after: LineVector = [0; lanes]
  if placed[0] & repeated[0] != 0 {
    for k in 0..lanes { after[k] = (marks[k] & ~placed[k]) | own[k] }
    if masks.bitmask_x16(k => after[k] != 0).count_ones() < size { return :impossible }
    return :narrowed(:placed, after)
  }

  height = Heights { bits: anywhere[0] & ~repeated[0] & ~placed[0] }.lowest() else return :nothing
  only = Heights.only(height).bits
  for k in 0..lanes {
    after[k] = if marks[k] & only != 0 { only } else { marks[k] }
  }

  :narrowed(:only_place(height), after)
}

// Takes all those steps at once: it removes the placed heights from the other cells, and places
// each height that has only one place.
pub inline fn use_all(marks: LineVector) -> LineVector {
  Survey { own, placed, repeated, .. } = survey(marks)
  var after: LineVector = [0; lanes]
  for k in 0..lanes {
    only_here = marks[k] & ~repeated[k]
    after[k] = if only_here != 0 { only_here } else { (marks[k] & ~placed[k]) | own[k] }
  }

  after
}

inline fn survey(marks: LineVector) -> Survey {
  var own: LineVector = [0; lanes], repeated: LineVector = [0; lanes]
  for k in 0..lanes {
    own[k] = if marks[k] & (marks[k] -% 1) == 0 { marks[k] } else { 0 }
  }

  var placed = copy own, anywhere = copy marks
  for step in 0..4 {
    (was_placed, was_anywhere, was_repeated) = (placed, anywhere, repeated)
    for k in 0..lanes {
      other = k ^ (1 << step)
      placed[k] = was_placed[k] | was_placed[other]
      anywhere[k] = was_anywhere[k] | was_anywhere[other]
      repeated[k] = was_repeated[k] | was_repeated[other] | (was_anywhere[k] & was_anywhere[other])
    }
  }

  Survey { own, placed, anywhere, repeated }
}
