// The solver for size 9, whose marks take a vector for each line.
import masks
import ./heights { Heights, LineBits, lanes }
import ./puzzle { Cell, Clue, Hint, max_size }
import ./readings { Clues, Nine }
import ./solver { Solver }

// Each cell's marks are held twice: row i is lines[i], and column i is lines[max_size + i]. Bit i
// of a mask is lines[i].
pub type NineSolver {
  lines: [LineBits; 2 * max_size],
  clues: [Clues; 2 * max_size] = [[0, 0]; 2 * max_size],
  unstudied: u32 = 0,  // the lines that have changed since their orderings were read
}

const rows: u32 = (1 << max_size) - 1

pub fn NineSolver.new() -> NineSolver {
  NineSolver { lines: [heights.to_bits(heights.blank_line(max_size)); 2 * max_size] }
}

pub NineSolver is Solver {
  fn add(edit self, hint: Hint) {
    match hint {
      :clue(clue) => @add_clue(clue)
      :given(cell, height) => @restrict(cell.row, cell.column, u16(1) << height)
    }
  }

  fn settle(edit self, max_orderings: Size?) -> Bool {
    if max_orderings is some(limit) { @settle_within(limit) } else { @settle_fully() }
  }

  fn rule_out_wrong_guesses(edit self, solved: NineSolver) {
    @try_guesses(solved.lines[..max_size])
  }

  fn is_full(self) -> Bool {
    var spare: LineBits = [0; lanes]
    for row in 0..max_size {
      for k in 0..lanes { spare[k] |= @lines[row][k] & (@lines[row][k] -% 1) }
    }

    masks.bitmask_x16(k => spare[k] != 0) == 0
  }

  fn marks(self, cell: Cell) -> Heights { Heights { bits: @lines[cell.row][cell.column] } }
}

inline fn NineSolver.add_clue(edit self, clue: Clue) {
  slot = Int(clue.line.direction) * max_size + clue.line.index
  readings.add_clue(edit @clues[slot][Int(clue.end)], u8(clue.count))
  allowed = readings.allowed_by(max_size, clue.end, clue.count)
  var after: LineBits = [0; lanes]
  for k in 0..lanes { after[k] = @lines[slot][k] & allowed[k] }
  @unstudied |= @narrow(slot, after) | (u32(1) << slot)
}

// Reading a line's orderings finds its singles too.
simd fn NineSolver.settle_fully(edit self) -> Bool {
  var unstudied = @unstudied, sweep = rows
  while unstudied != 0 {
    var left = unstudied & sweep
    unstudied ^= left
    sweep = ~sweep
    while left != 0 {
      slot = left.trailing_zeros()
      left &= left - 1
      after = Nine(@clues[slot], @lines[slot]).narrowed(eight => eight.supported())
      if after[0] == 0 { return false }
      unstudied |= @narrow(slot, after)
    }
  }

  @unstudied = 0
  true
}

simd fn NineSolver.settle_within(edit self, limit: Size) -> Bool {
  var unstudied = @unstudied, unscanned = @unstudied, sweep = rows
  while unstudied != 0 {
    unstudied |= @use_singles(unscanned)
    unscanned = 0
    var left = unstudied & sweep
    unstudied ^= left
    sweep = ~sweep
    while left != 0 {
      slot = left.trailing_zeros()
      left &= left - 1
      var total = 0
      after = Nine(@clues[slot], @lines[slot]).narrowed(eight => if total > limit {
        0
      } else {
        eight.supported_if_few(edit total, limit)
      })

      if total > limit { continue }
      if after[0] == 0 { return false }
      unscanned |= @narrow(slot, after)
    }

    unstudied |= unscanned
  }

  @unstudied = 0
  true
}

// Starts from these lines, and returns those that it changed.
inline fn NineSolver.use_singles(edit self, start: u32) -> u32 {
  var unscanned = start, changed: u32 = 0, sweep = rows
  while unscanned != 0 {
    var left = unscanned & sweep
    unscanned ^= left
    sweep = ~sweep
    while left != 0 {
      slot = left.trailing_zeros()
      left &= left - 1
      crossing = @narrow(slot, without_singles(@lines[slot]))
      unscanned |= crossing | (u32(Int(crossing != 0)) << slot)
    }

    changed |= unscanned
  }

  changed
}

// Removes the placed heights from the other cells, and places each height that has only one place.
inline fn without_singles(marks: LineBits) -> LineBits {
  var own: LineBits = [0; lanes], after: LineBits = [0; lanes], repeated: LineBits = [0; lanes]
  for k in 0..lanes {
    own[k] = if marks[k] & (marks[k] -% 1) == 0 { marks[k] } else { 0 }
  }

  var placed = copy own, anywhere = copy marks
  for step in 0..4 {
    (was_placed, was_anywhere, was_repeated) = (placed, anywhere, repeated)
    for k in 0..lanes {
      other = k ^ (1 << step)
      placed[k] = was_placed[k] | was_placed[other]
      anywhere[k] = was_anywhere[k] | was_anywhere[other]
      repeated[k] = was_repeated[k] | was_repeated[other] | (was_anywhere[k] & was_anywhere[other])
    }
  }

  for k in 0..lanes {
    only_here = marks[k] & ~repeated[k]
    after[k] = if only_here != 0 { only_here } else { (marks[k] & ~placed[k]) | own[k] }
  }

  after
}

// Gives a line fewer marks, and returns the crossing lines that this changes. It doesn't ask first
// whether there are any, as that branch would often be mispredicted.
inline fn NineSolver.narrow(edit self, slot: Int, after: LineBits) -> u32 {
  changed = masks.bitmask_x16(k => after[k] != @lines[slot][k])
  @lines[slot] = after
  crossing = if slot < max_size { max_size } else { 0 }
  index = slot - (max_size - crossing)
  for at in 0..max_size { @lines[crossing + at][index] = after[at] }
  u32(changed) << crossing
}

inline fn NineSolver.restrict(edit self, row: Int, column: Int, allowed: u16) {
  marks = @lines[row][column] & allowed
  changed = u32(Int(marks != @lines[row][column]))
  (@lines[row][column], @lines[max_size + column][row]) = (marks, marks)
  @unstudied |= (changed << row) | (changed << (max_size + column))
}

// Goes round the cells that have two marks, until it has passed every row with no dead end.
simd fn NineSolver.try_guesses(edit self, solution: [LineBits]) {
  require solution.size == max_size

  var harmless = [u16(0); max_size], idle = 0, row = 0
  while idle < max_size {
    marks = @lines[row]
    untried = masks.bitmask_x16(k => {
      wrong = marks[k] ^ solution[row][k]
      (wrong != 0) & (wrong & (wrong -% 1) == 0)
    }) & ~harmless[row]

    if untried == 0 {
      (idle, row) = (idle + 1, if row + 1 < max_size { row + 1 } else { 0 })
      continue
    }

    column = untried.trailing_zeros()
    var trial = copy self
    trial.restrict(row, column, ~solution[row][column])
    if trial.settle_fully() {
      // A guess that this one implies can't lead any further than it did.
      for other in 0..max_size {
        harmless[other] |= masks.bitmask_x16(k => trial.lines[other][k] & solution[other][k] == 0)
      }
    } else {
      @restrict(row, column, solution[row][column])
      if not @settle_fully() { panic("marks that fit a solution reached a dead end") }
      (harmless, idle) = ([0; max_size], 0)
    }
  }
}
