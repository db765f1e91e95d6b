// The rules of the puzzle: what a hint says, and what counts as a solution.

pub const max_size = 9  // A height is printed as one digit.

pub type GridSize = Int where 1 <= it <= max_size
pub type Height = Int where 1 <= it <= max_size
pub type Position = Int where 0 <= it < max_size

pub data Cell { row: Position, column: Position }
pub type Direction = row | column
pub data Line { direction: Direction, index: Position }

// A row starts at the left, and a column at the top.
pub type End = start | finish

// Says how many towers are visible from one end of a line.
pub data Clue { line: Line, end: End, count: Int where 1 <= it <= max_size }

pub type Hint = clue(Clue) | given(Cell, Height)
pub data Puzzle { size: GridSize, hints: List<Hint> }

// The heights of the towers, a row at a time.
pub type Grid = List<List<Height>>

pub fn Puzzle.given_count(self) -> Int { @hints.count(hint => hint is :given(_, _)) }

pub fn Puzzle.clues_of(self, line: Line) -> List<Clue> {
  claim every clue: Clue {
    result.has(clue) == (clue.line == line and @hints.has(:clue(clue)))
  }

  @hints.filter_map(hint => if hint is :clue(clue) and clue.line == line {
    some(clue)
  } else {
    none
  })
}

// Returns a hint's row and column, in a grid that has a border for the clues at 0 and size + 1.
pub fn Hint.place(self, size: GridSize) -> (Int, Int) {
  match self {
    :given(cell, _) => (cell.row + 1, cell.column + 1)
    :clue(clue) => {
      (along, edge) = (clue.line.index + 1, if clue.end is :start { 0 } else { size + 1 })
      if clue.line.direction is :row { (along, edge) } else { (edge, along) }
    }
  }
}

pub fn Hint.digit(self) -> u8 {
  match self {
    :given(_, height) => u8(height)
    :clue(clue) => u8(clue.count)
  }
}

pub fn Line.cell(self, at: Position) -> Cell {
  match @direction {
    :row => Cell { row: @index, column: at }
    :column => Cell { row: at, column: @index }
  }
}

// How far along the line a cell is, or would be if it were in it.
pub spec fn Line.position_of(self, cell: Cell) -> Position {
  if @direction is :row { cell.column } else { cell.row }
}

pub spec fn Line.has(self, cell: Cell) -> Bool { @cell(@position_of(cell)) == cell }

// Returns the rows, and then the columns.
pub fn lines(size: GridSize) -> List<Line> {
  List.filled_by(size, index => Line { direction: :row, index })
    + List.filled_by(size, index => Line { direction: :column, index })
}

pub fn Line.towers(self, grid: Grid) -> List<Height> {
  claim every at in 0..min(result.size, max_size) {
    result[at] == grid[@cell(at).row][@cell(at).column]
  }

  match @direction {
    :row => grid[@index]
    :column => grid.map(row => row[@index])
  }
}

// A tower is visible from an end if all those between it and that end are shorter.
pub spec fn visible(towers: [Height], end: End) -> Int {
  seen_from_start(if end is :start { towers } else { towers.reversed() })
}

pub spec fn seen_from_start(towers: [Height]) -> Int {
  last = towers.last() else return 0
  in_front = towers[..towers.size - 1]
  seen_from_start(in_front) + if every other in in_front { other < last } { 1 } else { 0 }
}

pub fn count_visible(towers: [Height], end: End) -> Int {
  claim result == visible(towers, end)

  spec in_order = if end is :start { towers } else { towers.reversed() }
  var count = 0, tallest = 0
  for step in 0..towers.size {
    invariant count == seen_from_start(in_order[..step])
    invariant every other in in_order[..step] { other <= tallest }
    invariant tallest == 0 or any other in in_order[..step] { other == tallest }

    height = towers[if end is :start { step } else { towers.size - 1 - step }]
    count += Int(height > tallest)
    tallest = max(tallest, height)
  }

  count
}

// Returns every hint that's true of a solved grid.
pub fn all_hints(grid: Grid) -> List<Hint> {
  var hints = List<Hint>()
  for line in lines(grid.size) {
    for end in End.all {
      hints.push(:clue(Clue { line, end, count: count_visible(line.towers(grid), end) }))
    }
  }

  for row, towers in grid {
    for column, height in towers { hints.push(:given(Cell { row, column }, height)) }
  }

  hints
}

// An ordering has each height from 1 to size once.
pub spec fn is_ordering(size: GridSize, towers: [Height]) -> Bool {
  towers.size == size and every at in 0..size {
    towers[at] <= size and every other in 0..at { towers[other] != towers[at] }
  }
}
