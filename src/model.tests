// A slow and plain model of the puzzle, for the tests. It uses the program's types, and calls none
// of its code.
import ./difficulty { Difficulty }
import ./puzzle { Line, Puzzle }

// Lists the orderings of 1 to size, in dictionary order.
pub fn orderings(size: Int) -> List<List<Int>> {
  var found: List<List<Int>> = [[]]
  for _ in 0..size {
    var longer = List<List<Int>>()
    for start in found {
      for height in 1..=size {
        if not start.has(height) { longer.push(start + [height]) }
      }
    }

    found = longer
  }

  found
}

// Counts the towers that are taller than all those before them.
pub fn seen(towers: [Int]) -> Int {
  var count = 0
  for at, height in towers {
    if towers[..at].all(other => other < height) { count += 1 }
  }

  count
}

// The heights that each cell may still have, in rising order, a row at a time.
pub type Marks = List<List<Int>>

pub fn all_lines(size: Int) -> List<Line> {
  List.filled_by(2 * size, i => Line {
    direction: if i < size { :row } else { :column },
    index: i % size,
  })
}

// Returns the place in Marks of one of a line's cells.
pub fn place(size: Int, line: Line, at: Int) -> Int {
  if line.direction is :row { line.index * size + at } else { at * size + line.index }
}

pub fn starting_marks(puzzle: Puzzle) -> Marks {
  var marks = List.filled(puzzle.size * puzzle.size, List.filled_by(puzzle.size, i => i + 1))
  for hint in puzzle.hints {
    if hint is :given(cell, height) {
      marks[cell.row * puzzle.size + cell.column].retain(other => other == height)
    }
  }

  marks
}

pub fn fits_clues(puzzle: Puzzle, line: Line, towers: [Int]) -> Bool {
  puzzle.hints.all(hint => {
    :clue(clue) = hint else return true
    clue.line != line
      or clue.count == seen(if clue.end is :start { towers } else { towers.reversed() })
  })
}

// Lists a line's orderings that fit its marks and its clues, in dictionary order.
pub fn remaining(puzzle: Puzzle, marks: Marks, line: Line) -> List<List<Int>> {
  var found: List<List<Int>> = [[]]
  for at in 0..puzzle.size {
    choices = marks[place(puzzle.size, line, at)]
    found = found.flat_map(start => choices.filter(h => not start.has(h)).map(h => start + [h]))
  }

  found.filter(towers => fits_clues(puzzle, line, towers))
}

// Removes the heights that no ordering of a line supports, until nothing changes. It returns none
// if a line runs out of orderings.
pub fn settle(puzzle: Puzzle, take start: Marks) -> Marks? {
  var marks = start
  loop {
    before = marks
    for line in all_lines(puzzle.size) {
      left = remaining(puzzle, marks, line)
      if left.is_empty() { return none }
      keep_supported(edit marks, puzzle.size, line, left)
    }

    if marks == before { return marks }
  }
}

// Finds the solutions that fit the marks by trying each height of a cell, and stops at two.
pub fn solutions(puzzle: Puzzle, start: Marks) -> List<Marks> {
  marks = settle(puzzle, start) else return []
  open = marks.find_min_by(cell => if cell.size == 1 { 99 } else { cell.size }) else return []
  if marks[open].size == 1 { return [marks] }
  var found = List<Marks>()
  for height in marks[open] {
    var tried = copy marks
    tried[open] = [height]
    if found.size < 2 { found.append(solutions(puzzle, tried)) }
  }

  found
}

// The grades, as README.md gives them.
pub fn finishes(puzzle: Puzzle, level: Difficulty) -> Bool {
  short = max(puzzle.size - 2, 1)
  match level {
    :easy => finishes_within(puzzle, short)
    :medium => finishes_within(puzzle, short * short)
    :hard => finishes_within(puzzle, 100)
    :expert => finishes_by_guessing(puzzle, 100)
  }
}

// Says whether deductions alone can't finish the puzzle, however many orderings they work through.
pub fn needs_guesses(puzzle: Puzzle) -> Bool { not finishes_within(puzzle, 1_000_000) }

fn finishes_within(puzzle: Puzzle, max_orderings: Int) -> Bool {
  marks = settle_within(puzzle, after_clues(puzzle), max_orderings) else return false
  marks.all(cell => cell.size == 1)
}

// Says whether a reader finishes the puzzle by guessing in cells that have two heights left.
fn finishes_by_guessing(puzzle: Puzzle, max_orderings: Int) -> Bool {
  var marks = after_clues(puzzle)
  loop {
    marks = settle_within(puzzle, marks, max_orderings) else return false
    before = marks
    for cell, choices in before {
      if choices.size != 2 { continue }
      for height in choices {
        var tried = copy before
        tried[cell] = [height]
        if settle_within(puzzle, tried, max_orderings) is none {
          marks[cell].retain(other => other != height)
        }
      }
    }

    if marks == before { return marks.all(cell => cell.size == 1) }
  }
}

// Returns the marks that a reader has after using each clue by itself.
fn after_clues(puzzle: Puzzle) -> Marks {
  size = puzzle.size
  var marks = starting_marks(puzzle)
  for hint in puzzle.hints {
    :clue(clue) = hint else continue
    alone = Puzzle { size, hints: [hint] }
    keep_supported(edit marks, size, clue.line, remaining(alone, starting_marks(alone), clue.line))
  }

  marks
}

// Uses singles, and the orderings of any line that has at most max_orderings, until nothing
// changes. It returns none if a line runs out of orderings.
fn settle_within(puzzle: Puzzle, take start: Marks, max_orderings: Int) -> Marks? {
  size = puzzle.size
  var marks = start
  loop {
    before = marks
    for line in all_lines(size) {
      use_singles(edit marks, List.filled_by(size, at => place(size, line, at)))
      left = remaining(puzzle, marks, line)
      if left.is_empty() { return none }
      if left.size <= max_orderings { keep_supported(edit marks, size, line, left) }
    }

    if marks == before { return marks }
  }
}

fn use_singles(edit marks: Marks, cells: [Int]) {
  for height in 1..=cells.size {
    places = cells.filter(cell => marks[cell].has(height))
    home = if places.size == 1 {
      places.first()
    } else {
      places.first_where(cell => marks[cell].size == 1)
    }

    if home is some(found) {
      for cell in places {
        marks[cell].retain(other => (other == height) == (cell == found))
      }
    }
  }
}

fn keep_supported(edit marks: Marks, size: Int, line: Line, left: [List<Int>]) {
  for at in 0..size {
    marks[place(size, line, at)].retain(height => left.any(towers => towers[at] == height))
  }
}
