// Checks a step against one line by trying its orderings in turn, with no bitsets or ranks.
import ../heights { Heights, LineMarks }
import ../puzzle { Clue, GridSize, Height, count_visible }

// Says whether all the orderings that remain under `before` also fit `after`.
pub fn keeps_orderings(size: GridSize, clues: [Clue], before: LineMarks, after: LineMarks) -> Bool {
  var start = List<Height>()
  keeps_those_from(size, clues, before, after, edit start, Heights {})
}

// Does the same for the orderings that begin with `start`, whose heights are in `used`.
fn keeps_those_from(
  size: GridSize,
  clues: [Clue],
  before: LineMarks,
  after: LineMarks,
  edit start: List<Height>,
  used: Heights,
) -> Bool {
  if start.size == size {
    for at, height in start {
      if not after[at].has(height) {
        return clues.any(clue => count_visible(start, clue.end) != clue.count)
      }
    }

    return true
  }

  choices = before[start.size].without(used)
  for height in 1..=size {
    if not choices.has(height) { continue }
    start.push(height)
    is_kept =
      keeps_those_from(size, clues, before, after, edit start, used.union(Heights.only(height)))
    _ = start.pop()
    if not is_kept { return false }
  }

  true
}
