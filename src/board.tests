import ./model
import ./puzzle { End, Line, Puzzle }
import ./samples { SizeBetween }
import ./small_solver { SmallSolver }
import ./solver { Solver }

fn Board.plain_marks(self) -> model.Marks {
  List.filled_by(
    @size * @size,
    i => @marks(Cell { row: i / @size, column: i % @size }).list().map(h => Int(h)),
  )
}

fn Board.settle(edit self) -> Bool {
  loop {
    match @deduce_easiest() {
      :deduced(_) => {}
      :dead_end(_) => return false
      :stuck => return true
    }
  }
}

// Fits any hint into a grid of this size.
fn shrink(hint: Hint, size: GridSize) -> Hint {
  match hint {
    :clue(clue) => {
      line = Line { ..clue.line, index: clue.line.index % size }
      :clue(Clue { line, end: clue.end, count: (clue.count - 1) % size + 1 })
    }
    :given(cell, height) =>
      :given(Cell { row: cell.row % size, column: cell.column % size }, (height - 1) % size + 1)
  }
}

// The hints often contradict each other, which tries the dead ends too.
test "after each hint, the board and the small solver settle where the model does" (
  size: SizeBetween<1, 5>,
  hints: List<Hint>,
) {
  var board = Board(size, none), solver = SmallSolver(size), so_far = Puzzle { size, hints: [] }
  var memo = solver.new_memo(none, false)
  for hint in hints.first_items(10) {
    so_far.hints.push(shrink(hint, size))
    board.add(shrink(hint, size))
    solver.add(shrink(hint, size))
    expected = model.settle(so_far, model.starting_marks(so_far))
    expect board.settle() == (expected is not none)
    expect solver.settle(edit memo) == (expected is not none)
    marks = expected else return
    expect board.plain_marks() == marks
    expect board.is_full() == marks.all(cell => cell.size == 1)
    expect solver.is_full() == board.is_full()
    for place in 0..size * size {
      cell = Cell { row: place / size, column: place % size }
      expect solver.marks(cell) == board.marks(cell)
    }
  }
}
