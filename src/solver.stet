// Finds out how far a reader gets with some hints, as fast as it can and without recording steps.
//
// A deduction that's open to a reader stays open until it's made, so their order doesn't matter.
// This takes the rows that have changed, then the columns, and so on until nothing changes.
import masks
import ./heights { Heights, LineBits, lanes }
import ./puzzle { Cell, Grid, GridSize, Height, Hint, max_size }
import ./readings { Clues }

// Each cell's marks are held twice: row i is lines[i], and column i is lines[max_size + i]. Bit i
// of a mask is lines[i].
pub type Solver {
  lines: [LineBits; 2 * max_size],
  clues: [Clues; 2 * max_size] = [[0, 0]; 2 * max_size],
  size: GridSize,
  max_orderings: Size?,  // a line that has more is left until it has fewer
  unstudied: u32 = 0,    // the lines that have changed since their orderings were read
}

const rows: u32 = (1 << max_size) - 1

pub fn Solver.new(size: GridSize, max_orderings: Size?) -> Solver {
  var lines = [[u16(0); lanes]; 2 * max_size]
  blank = heights.to_bits(heights.blank_line(size))
  for index in 0..size { (lines[index], lines[max_size + index]) = (blank, blank) }
  Solver { lines, size, max_orderings }
}

pub fn Solver.marks(self, cell: Cell) -> Heights { Heights { bits: @lines[cell.row][cell.column] } }

pub simd fn Solver.is_full(self) -> Bool {
  var spare: u16 = 0
  for row in 0..max_size {
    for k in 0..lanes { spare |= @lines[row][k] & (@lines[row][k] -% 1) }
  }

  spare == 0
}

// A clue also removes what it rules out by itself, however many orderings its line has.
pub inline fn Solver.add(edit self, hint: Hint) {
  match hint {
    :clue(clue) => {
      slot = Int(clue.line.direction) * max_size + clue.line.index
      readings.add_clue(edit @clues[slot], clue.end, clue.count)
      allowed = readings.allowed_by(@size, clue.end, clue.count)
      var after: LineBits = [0; lanes]
      for k in 0..lanes { after[k] = @lines[slot][k] & allowed[k] }
      @unstudied |= @narrow(slot, after) | (u32(1) << slot)
    }
    :given(cell, height) => @restrict(cell.row, cell.column, u16(1) << height)
  }
}

// Makes deductions until nothing changes, and returns false if they reach a dead end.
pub fn Solver.settle(edit self) -> Bool {
  if @max_orderings is some(limit) { @settle_within(limit) } else { @settle_fully() }
}

// Reading a line's orderings finds its singles too.
simd fn Solver.settle_fully(edit self) -> Bool {
  line = readings.of_size(@size)
  var unstudied = @unstudied, sweep = rows
  while unstudied != 0 {
    var left = unstudied & sweep
    unstudied ^= left
    sweep = ~sweep
    while left != 0 {
      slot = left.trailing_zeros()
      left &= left - 1
      after = line.supported(@clues[slot], @lines[slot])
      if after[0] == 0 { return false }
      unstudied |= @narrow(slot, after)
    }
  }

  @unstudied = 0
  true
}

simd fn Solver.settle_within(edit self, limit: Size) -> Bool {
  line = readings.of_size(@size)
  var unstudied = @unstudied, unscanned = @unstudied, sweep = rows
  while unstudied != 0 {
    unstudied |= @use_singles(unscanned)
    unscanned = 0
    var left = unstudied & sweep
    unstudied ^= left
    sweep = ~sweep
    while left != 0 {
      slot = left.trailing_zeros()
      left &= left - 1
      after = line.supported_if_few(@clues[slot], @lines[slot], limit) else continue
      if after[0] == 0 { return false }
      unscanned |= @narrow(slot, after)
    }

    unstudied |= unscanned
  }

  @unstudied = 0
  true
}

// Starts from these lines, and returns those that it changed.
inline fn Solver.use_singles(edit self, start: u32) -> u32 {
  var unscanned = start, changed: u32 = 0, sweep = rows
  while unscanned != 0 {
    var left = unscanned & sweep
    unscanned ^= left
    sweep = ~sweep
    while left != 0 {
      slot = left.trailing_zeros()
      left &= left - 1
      crossing = @narrow(slot, without_singles(@lines[slot]))
      unscanned |= crossing | (u32(Int(crossing != 0)) << slot)
    }

    changed |= unscanned
  }

  changed
}

// Removes the placed heights from the other cells, and places each height that has only one place.
inline fn without_singles(marks: LineBits) -> LineBits {
  var own: LineBits = [0; lanes], after: LineBits = [0; lanes], repeated: LineBits = [0; lanes]
  for k in 0..lanes {
    own[k] = if marks[k] & (marks[k] -% 1) == 0 { marks[k] } else { 0 }
  }

  var placed = copy own, anywhere = copy marks
  for step in 0..4 {
    (was_placed, was_anywhere, was_repeated) = (placed, anywhere, repeated)
    for k in 0..lanes {
      other = k ^ (1 << step)
      placed[k] = was_placed[k] | was_placed[other]
      anywhere[k] = was_anywhere[k] | was_anywhere[other]
      repeated[k] = was_repeated[k] | was_repeated[other] | (was_anywhere[k] & was_anywhere[other])
    }
  }

  for k in 0..lanes {
    only_here = marks[k] & ~repeated[k]
    after[k] = if only_here != 0 { only_here } else { (marks[k] & ~placed[k]) | own[k] }
  }

  after
}

// Gives a line fewer marks, and returns the crossing lines that this changes. It doesn't ask first
// whether there are any, as that branch would often be mispredicted.
inline fn Solver.narrow(edit self, slot: Int, after: LineBits) -> u32 {
  changed = masks.bitmask_x16(k => after[k] != @lines[slot][k])
  @lines[slot] = after
  crossing = if slot < max_size { max_size } else { 0 }
  index = slot - (max_size - crossing)
  for at in 0..max_size { @lines[crossing + at][index] = after[at] }
  u32(changed) << crossing
}

inline fn Solver.restrict(edit self, row: Int, column: Int, allowed: u16) {
  marks = @lines[row][column] & allowed
  changed = u32(Int(marks != @lines[row][column]))
  (@lines[row][column], @lines[max_size + column][row]) = (marks, marks)
  @unstudied |= (changed << row) | (changed << (max_size + column))
}

// Rules out wrong guesses until none of them reaches a dead end. A guess is only made in a cell
// that has two heights left. The marks have to be settled, and to fit the solution.
pub simd fn Solver.rule_out_wrong_guesses(edit self, solution: [LineBits; max_size]) {
  var harmless = [u16(0); max_size], idle = 0, row = 0
  while idle < @size {
    marks = @lines[row]
    untried = masks.bitmask_x16(k => {
      wrong = marks[k] ^ solution[row][k]
      (wrong != 0) & (wrong & (wrong -% 1) == 0)
    }) & ~harmless[row]

    if untried == 0 {
      (idle, row) = (idle + 1, if row + 1 < @size { row + 1 } else { 0 })
      continue
    }

    column = untried.trailing_zeros()
    var trial = copy self
    trial.restrict(row, column, ~solution[row][column])
    if trial.settle_fully() {
      // A guess that this one implies can't lead any further than it did.
      for other in 0..max_size {
        harmless[other] |= masks.bitmask_x16(k => trial.lines[other][k] & solution[other][k] == 0)
      }
    } else {
      @restrict(row, column, solution[row][column])
      if not @settle_fully() { panic("marks that fit a solution reached a dead end") }
      (harmless, idle) = ([0; max_size], 0)
    }
  }
}

pub fn solved_marks(solution: Grid) -> [LineBits; max_size] {
  var marks = [[u16(0); lanes]; max_size]
  for row, towers in solution {
    for column, height in towers { marks[row][column] = u16(1) << height }
  }

  marks
}
