import ./model
import ./puzzle { End, Puzzle }

type SmallSize = Int where 1 <= it <= 5

fn Board.plain_marks(self) -> model.Marks {
  List.filled_by(
    @size * @size,
    i => @marks(Cell { row: i / @size, column: i % @size }).list().map(h => Int(h)),
  )
}

// Fits any hint into a grid of this size.
fn shrink(hint: Hint, size: GridSize) -> Hint {
  match hint {
    :clue(clue) => {
      line = Line { ..clue.line, index: clue.line.index % size }
      :clue(Clue { line, end: clue.end, count: (clue.count - 1) % size + 1 })
    }
    :given(cell, height) =>
      :given(Cell { row: cell.row % size, column: cell.column % size }, (height - 1) % size + 1)
  }
}

// The hints often contradict each other, which tries the dead ends too.
test "after each hint, it settles where the model does" (size: SmallSize, hints: List<Hint>) {
  var board = Board(size, Size.largest()), so_far = Puzzle { size, hints: [] }
  for hint in hints.first_items(10) {
    so_far.hints.push(shrink(hint, size))
    board.add(shrink(hint, size))
    expected = model.settle(so_far, model.starting_marks(so_far))
    expect board.settle() == (expected is not none)
    marks = expected else return
    expect board.plain_marks() == marks
    expect board.is_full() == marks.all(cell => cell.size == 1)
  }
}

test "a line with too many orderings is left alone" {
  (max_orderings, expected) = each((1, "[1, 2, 3]"), (2, "[3]"))
  size = 4
  var board = Board(size, max_orderings)
  line = Line { direction: :row, index: 0 }
  board.add(:clue(Clue { line, end: :start, count: 2 }))
  board.add(:given(line.cell(3), 4))
  expect board.settle()
  expect "{board.marks(line.cell(0)).list()}" == expected
}
