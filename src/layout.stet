// Compares puzzles and solutions, counting a turn or a mirror of one as the same.
import ./puzzle { Grid, Puzzle, max_size }

const max_side = max_size + 2
type Side = Int where 1 <= it <= max_side

// A square of digits, a row at a time. A blank is 0, and so is all that's outside the square.
pub type Layout { side: Side, rows: [[u8; max_side]; max_side] }

// Each of a square's eight turns and mirrors reverses its rows, its columns, both or neither, and
// then may swap the rows with the columns.
pub data Symmetry { reverses_rows: Bool, reverses_columns: Bool, swaps: Bool }

pub spec fn are_same(one: Layout, other: Layout) -> Bool {
  any symmetry: Symmetry { one.moved(symmetry) == other }
}

// Has the given towers, in a border of clues so that those move with the grid.
pub fn of_puzzle(shown: Puzzle) -> Layout {
  var rows = [[u8(0); max_side]; max_side]
  for hint in shown.hints {
    (row, column) = hint.place(shown.size)
    rows[row][column] = hint.digit()
  }

  Layout { side: shown.size + 2, rows }
}

// Has the towers alone.
pub fn of_solution(solution: Grid) -> Layout {
  filled_by(solution.size, (row, column) => u8(solution[row][column]))
}

// Returns all the layouts that are the same as this one.
pub fn Layout.images(self) -> List<Layout> {
  claim every other: Layout { result.has(other) == are_same(self, other) }

  List.filled_by(8, bits => @moved(Symmetry {
    reverses_rows: bits % 2 == 1,
    reverses_columns: bits / 2 % 2 == 1,
    swaps: bits / 4 == 1,
  }))
}

fn Layout.moved(self, symmetry: Symmetry) -> Layout {
  filled_by(@side, (row, column) => {
    (down, across) = if symmetry.swaps { (column, row) } else { (row, column) }
    from_row = if symmetry.reverses_rows { @side - 1 - down } else { down }
    from_column = if symmetry.reverses_columns { @side - 1 - across } else { across }
    @rows[from_row][from_column]
  })
}

inline fn filled_by(side: Side, digit_at: fn(Int, Int) -> u8) -> Layout {
  var rows = [[u8(0); max_side]; max_side]
  for row in 0..side {
    for column in 0..side { rows[row][column] = digit_at(row, column) }
  }

  Layout { side, rows }
}
