// Checks a step against one line without the solver's bitsets or ranks.
import ./heights { Heights, LineMarks }
import ./puzzle { Clue, GridSize, Height, Position, is_ordering, visible }
import ./reach { Ends }

pub spec fn fits(marks: LineMarks, towers: [Height]) -> Bool {
  towers.size <= puzzle.max_size and every at in 0..towers.size { marks[at].has(towers[at]) }
}

// An ordering remains if it fits the line's marks and clues.
pub spec fn remains(size: GridSize, clues: [Clue], marks: LineMarks, towers: [Height]) -> Bool {
  is_ordering(size, towers)
    and fits(marks, towers)
    and every clue in clues { visible(towers, clue.end) == clue.count }
}

// Says whether all the orderings that remain under `before` also fit `after`.
pub fn keeps_orderings(size: GridSize, clues: [Clue], before: LineMarks, after: LineMarks) -> Bool {
  tested claim if result {
    every towers: List<Height> {
      if remains(size, clues, before, towers) { fits(after, towers) }
    }
  }

  ends = ends_of(size, clues)
  for at in 0..size {
    removed = before[at].without(after[at])
    if removed.is_empty() or is_ruled_out_by_singles(size, before, at, removed) { continue }
    var supposed = copy before
    supposed[at] = removed
    if not reach.has_no_ordering(ends, supposed) { return false }
  }

  true
}

fn ends_of(size: GridSize, clues: [Clue]) -> Ends {
  var ends = Ends { size, start: 0, finish: 0 }
  for clue in clues {
    if clue.end is :start { ends.start = clue.count } else { ends.finish = clue.count }
  }

  ends
}

fn is_ruled_out_by_singles(
  size: GridSize,
  marks: LineMarks,
  at: Position,
  removed: Heights,
) -> Bool {
  var placed = Heights {}, elsewhere = Heights {}
  for other in 0..size {
    if other == at { continue }
    elsewhere = elsewhere.union(marks[other])
    if marks[other].count() == 1 { placed = placed.union(marks[other]) }
  }

  removed.without(placed).is_empty()
    or not Heights.up_to(size).without(elsewhere.union(removed)).is_empty()
}
