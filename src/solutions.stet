// What counts as a solution.
import ./puzzle { GridSize, Grid, Height, Hint, Line, Puzzle, count_visible, is_ordering, visible }

pub spec fn is_square(size: GridSize, grid: Grid) -> Bool {
  grid.size == size and every row in grid { row.size == size }
}

pub spec fn holds(hint: Hint, grid: Grid) -> Bool {
  match hint {
    :clue(clue) =>
      clue.line.index < grid.size and visible(clue.line.towers(grid), clue.end) == clue.count
    :given(cell, height) =>
      cell.row < grid.size and cell.column < grid.size and grid[cell.row][cell.column] == height
  }
}

// Each row and column has every height once, and each hint is true.
pub spec fn is_solution(shown: Puzzle, grid: Grid) -> Bool {
  is_square(shown.size, grid)
    and (every line: Line {
      if line.index < shown.size { is_ordering(shown.size, line.towers(grid)) }
    })
    and (every hint in shown.hints { holds(hint, grid) })
}

pub spec fn is_only_solution(shown: Puzzle, grid: Grid) -> Bool {
  is_solution(shown, grid) and every other: Grid {
    if is_solution(shown, other) { other == grid }
  }
}

pub fn solves(shown: Puzzle, grid: Grid) -> Bool {
  claim if result { is_solution(shown, grid) }

  size = shown.size
  if grid.size != size or grid.any(row => row.size != size) { return false }
  for index in 0..size {
    invariant every line: Line {
      if line.index < index { is_ordering(size, line.towers(grid)) }
    }

    if not has_each_height(size, Line { direction: :row, index }.towers(grid)) { return false }
    if not has_each_height(size, Line { direction: :column, index }.towers(grid)) { return false }
  }

  shown.hints.all(hint => is_true_of(grid, hint))
}

fn has_each_height(size: GridSize, towers: [Height]) -> Bool {
  claim if result { is_ordering(size, towers) }

  for at, height in towers {
    if height > size or towers[..at].has(height) { return false }
  }

  towers.size == size
}

fn is_true_of(grid: Grid, hint: Hint) -> Bool {
  match hint {
    :clue(clue) =>
      clue.line.index < grid.size and count_visible(clue.line.towers(grid), clue.end) == clue.count
    :given(cell, height) =>
      cell.row < grid.size and cell.column < grid.size and grid[cell.row][cell.column] == height
  }
}
