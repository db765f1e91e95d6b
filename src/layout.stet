// Compares puzzles and solutions, counting a turn or a mirror of one as the same.
import ./puzzle { Grid, GridSize, Hint, Puzzle }

// A square of numbers, a row at a time.
pub data Layout { rows: List<List<Int>> } where every row in rows { row.size == rows.size }

// Each of a square's eight turns and mirrors reverses its rows, its columns, both or neither, and
// then may swap the rows with the columns.
pub data Symmetry { reverses_rows: Bool, reverses_columns: Bool, swaps: Bool }

pub spec fn are_same(one: Layout, other: Layout) -> Bool {
  any symmetry: Symmetry { one.moved(symmetry) == other }
}

// Has the given towers, in a border of clues so that those move with the grid. A blank is 0.
pub fn of_puzzle(shown: Puzzle) -> Layout {
  side = shown.size + 2
  Layout {
    rows: List.filled_by(side, row => List.filled_by(side, column => {
      shown.hints.first_where(hint => place(shown.size, hint) == (row, column)).map(number) else 0
    })),
  }
}

// Has the towers alone.
pub fn of_solution(solution: Grid) -> Layout {
  side = solution.size
  Layout {
    rows: List.filled_by(side, row => List.filled_by(side, column => solution[row][column])),
  }
}

// Returns all the layouts that are the same as this one.
pub fn Layout.images(self) -> List<Layout> {
  claim every other: Layout { result.has(other) == are_same(self, other) }

  List.filled_by(8, bits => @moved(Symmetry {
    reverses_rows: bits % 2 == 1,
    reverses_columns: bits / 2 % 2 == 1,
    swaps: bits / 4 == 1,
  }))
}

fn Layout.moved(self, symmetry: Symmetry) -> Layout {
  side = @rows.size
  Layout {
    rows: List.filled_by(side, row => List.filled_by(side, column => {
      (down, across) = if symmetry.swaps { (column, row) } else { (row, column) }
      from_row = if symmetry.reverses_rows { side - 1 - down } else { down }
      from_column = if symmetry.reverses_columns { side - 1 - across } else { across }
      @rows[from_row][from_column]
    })),
  }
}

// Returns a hint's row and column. Those of the clues are 0 and size + 1.
fn place(size: GridSize, hint: Hint) -> (Int, Int) {
  match hint {
    :given(cell, _) => (cell.row + 1, cell.column + 1)
    :clue(clue) => {
      (along, edge) = (clue.line.index + 1, if clue.end is :start { 0 } else { size + 1 })
      if clue.line.direction is :row { (along, edge) } else { (edge, along) }
    }
  }
}

fn number(hint: Hint) -> Int {
  match hint {
    :given(_, height) => height
    :clue(clue) => clue.count
  }
}
