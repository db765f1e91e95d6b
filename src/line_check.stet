// Checks a step against one line by trying its orderings in turn, with no bitsets or ranks.
import ./heights { Heights, LineMarks }
import ./puzzle { Clue, GridSize, Height, count_visible, is_ordering, visible }

pub spec fn fits(marks: LineMarks, towers: [Height]) -> Bool {
  towers.size <= puzzle.max_size and every at in 0..towers.size { marks[at].has(towers[at]) }
}

// An ordering remains if it fits the line's marks and clues.
pub spec fn remains(size: GridSize, clues: [Clue], marks: LineMarks, towers: [Height]) -> Bool {
  is_ordering(size, towers)
    and fits(marks, towers)
    and every clue in clues { visible(towers, clue.end) == clue.count }
}

// Says whether all the orderings that remain under `before` also fit `after`.
pub fn keeps_orderings(size: GridSize, clues: [Clue], before: LineMarks, after: LineMarks) -> Bool {
  claim if result {
    every towers: List<Height> {
      if remains(size, clues, before, towers) { fits(after, towers) }
    }
  }

  var start = List<Height>()
  keeps_those_from(size, clues, before, after, edit start, Heights {})
}

// Does the same for the orderings that begin with `start`, whose heights are in `used`.
fn keeps_those_from(
  size: GridSize,
  clues: [Clue],
  before: LineMarks,
  after: LineMarks,
  edit start: List<Height>,
  used: Heights,
) -> Bool {
  require start.size <= size
  proved require every height in 1..=9 {
    if used.has(height) { start.has(height) }
  }

  claim start == old start
  claim if result {
    every towers: List<Height> {
      if remains(size, clues, before, towers) and towers[..start.size] == start {
        fits(after, towers)
      }
    }
  }

  if start.size == size {
    for at, height in start {
      if not after[at].has(height) {
        return clues.any(clue => count_visible(start, clue.end) != clue.count)
      }
    }

    return true
  }

  choices = before[start.size].without(used)
  for height in 1..=size {
    if not choices.has(height) { continue }
    start.push(height)
    is_kept =
      keeps_those_from(size, clues, before, after, edit start, used.union(Heights.only(height)))
    _ = start.pop()
    if not is_kept { return false }
  }

  true
}
