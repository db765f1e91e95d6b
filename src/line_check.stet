// Checks a step against one line without the solver's bitsets or ranks.
import ./heights { Heights, LineMarks }
import ./puzzle { Clue, GridSize, Height, Position, is_ordering, visible }
import ./reach
import ./tallies { Ends }

pub spec fn fits(marks: LineMarks, towers: [Height]) -> Bool {
  towers.size <= puzzle.max_size and every at in 0..towers.size { marks[at].has(towers[at]) }
}

// An ordering remains if it fits the line's marks and clues.
pub spec fn remains(size: GridSize, clues: [Clue], marks: LineMarks, towers: [Height]) -> Bool {
  is_ordering(size, towers)
    and fits(marks, towers)
    and every clue in clues { visible(towers, clue.end) == clue.count }
}

// All the orderings that remain under `before` also fit `after`.
pub spec fn spares(size: GridSize, clues: [Clue], before: LineMarks, after: LineMarks) -> Bool {
  every towers: List<Height> {
    if remains(size, clues, before, towers) { fits(after, towers) }
  }
}

pub fn has_no_ordering(size: GridSize, clues: [Clue], marks: LineMarks) -> Bool {
  claim if result {
    every towers: List<Height> { not remains(size, clues, marks, towers) }
  }

  reach.has_no_ordering(ends_of(size, clues), marks)
}

pub fn keeps_orderings(size: GridSize, clues: [Clue], before: LineMarks, after: LineMarks) -> Bool {
  claim if result { spares(size, clues, before, after) }

  ends = ends_of(size, clues)
  for at in 0..size {
    if not has_none_of(ends, before, at, before[at].without(after[at])) { return false }
  }

  true
}

// Each end that has any clues has the count of one of them.
pub spec fn are_from(ends: Ends, clues: [Clue]) -> Bool {
  (every clue in clues { ends.at(clue.end) > 0 })
    and (ends.start == 0 or any clue in clues { clue.end is :start and clue.count == ends.start })
    and (ends.finish == 0
      or any clue in clues { clue.end is :finish and clue.count == ends.finish })
}

pub fn ends_of(size: GridSize, clues: [Clue]) -> Ends {
  claim result.size == size and are_from(result, clues)

  var ends = Ends { size, start: 0, finish: 0 }
  for clue in clues {
    if clue.end is :start { ends.start = clue.count } else { ends.finish = clue.count }
  }

  ends
}

// Says whether a cell has none of these heights in any ordering that fits the marks and the clues.
fn has_none_of(ends: Ends, marks: LineMarks, at: Position, removed: Heights) -> Bool {
  require at < ends.size
  claim if result {
    every towers: List<Height> {
      if reach.fits_line(ends, marks, towers) { not removed.has(towers[at]) }
    }
  }

  if removed.is_empty() { return true }
  var supposed = copy marks
  supposed[at] = removed
  reach.has_no_ordering(ends, supposed)
}
