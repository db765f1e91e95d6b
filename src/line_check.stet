// Checks a step against one line without the solver's bitsets or ranks.
import ./heights { Heights, LineMarks }
import ./puzzle { Clue, GridSize, Height, Position, is_ordering, visible }
import ./reach
import ./tallies { Ends }

pub spec fn fits(marks: LineMarks, towers: [Height]) -> Bool {
  towers.size <= puzzle.max_size and every at in 0..towers.size { marks[at].has(towers[at]) }
}

// An ordering remains if it fits the line's marks and clues.
pub spec fn remains(size: GridSize, clues: [Clue], marks: LineMarks, towers: [Height]) -> Bool {
  is_ordering(size, towers)
    and fits(marks, towers)
    and every clue in clues { visible(towers, clue.end) == clue.count }
}

// Says whether all the orderings that remain under `before` also fit `after`.
pub fn keeps_orderings(size: GridSize, clues: [Clue], before: LineMarks, after: LineMarks) -> Bool {
  claim if result {
    every towers: List<Height> {
      if remains(size, clues, before, towers) { fits(after, towers) }
    }
  }

  ends = ends_of(size, clues)
  for at in 0..size {
    if not has_none_of(ends, before, at, before[at].without(after[at])) { return false }
  }

  true
}

// Each end that has any clues has the count of one of them.
pub spec fn are_from(ends: Ends, clues: [Clue]) -> Bool {
  (every clue in clues { ends.at(clue.end) > 0 })
    and (ends.start == 0 or any clue in clues { clue.end is :start and clue.count == ends.start })
    and (ends.finish == 0
      or any clue in clues { clue.end is :finish and clue.count == ends.finish })
}

pub fn ends_of(size: GridSize, clues: [Clue]) -> Ends {
  claim result.size == size and are_from(result, clues)

  var ends = Ends { size, start: 0, finish: 0 }
  for clue in clues {
    if clue.end is :start { ends.start = clue.count } else { ends.finish = clue.count }
  }

  ends
}

// Says whether a cell has none of these heights in any ordering that fits the marks and the clues.
fn has_none_of(ends: Ends, marks: LineMarks, at: Position, removed: Heights) -> Bool {
  require at < ends.size
  claim if result {
    every towers: List<Height> {
      if reach.fits_line(ends, marks, towers) { not removed.has(towers[at]) }
    }
  }

  if removed.is_empty() or singles_rule_out(ends.size, marks, at, removed) { return true }
  var supposed = copy marks
  supposed[at] = removed
  reach.has_no_ordering(ends, supposed)
}

// This is a shortcut for most steps. Either the heights are placed in other cells, or this cell is
// the only place for another height.
fn singles_rule_out(size: GridSize, marks: LineMarks, at: Position, removed: Heights) -> Bool {
  require at < size
  claim if result {
    every towers: List<Height> {
      if is_ordering(size, towers) and fits(marks, towers) { not removed.has(towers[at]) }
    }
  }

  var placed = Heights {}, elsewhere = Heights {}
  for other in 0..size {
    invariant every towers: List<Height> {
      if is_ordering(size, towers) and fits(marks, towers) {
        not placed.has(towers[at])
          and every done in 0..other { done == at or elsewhere.has(towers[done]) }
      }
    }

    if other == at { continue }
    elsewhere = elsewhere.union(marks[other])
    if marks[other].count() == 1 { placed = placed.union(marks[other]) }
  }

  if removed.without(placed).is_empty() { return true }
  height = Heights.up_to(size).without(elsewhere.union(removed)).lowest() else return false
  prove height <= size and not elsewhere.has(height) and not removed.has(height)
  prove every towers: List<Height> {
    if is_ordering(size, towers) and fits(marks, towers) { towers[at] == height }
  } by {
    if is_ordering(size, towers) { tallies.every_height_appears(size, towers) }
  }

  true
}
