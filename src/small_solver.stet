// The solver for sizes up to 8, whose marks take a byte for each cell and so fit in one vector.
import masks
import ./bits
import ./catalog { ClueCode, ranked_size }
import ./eights { Eight, ShortSize }
import ./heights { Heights, PackedLine }
import ./memo { Memo }
import ./puzzle { Cell, Clue, Hint }
import ./readings
import ./solver { Solver }

// Eight lines one after another, each of them padded to eight cells as src/eights.stet describes.
type Cells = [u8; 64]

// Whatever there are two of is for the rows and then for the columns.
pub type SmallSolver {
  cells: Cells,                    // a row at a time
  studied: [Cells; 2],             // each line as it was when its orderings were last read
  clues: [[[ClueCode; 2]; 8]; 2],  // at each line's front and back
  size: ShortSize,
}

pub fn SmallSolver.new(size: ShortSize) -> SmallSolver {
  var cells: Cells = [0; 64]
  for k in 0..64 {
    last = max(k / 8, k % 8)
    cells[k] = if last < size { u8.wrap(0xff00 >> size) } else { u8(0x80 >> last) }
  }

  SmallSolver { cells, studied: [cells, cells], clues: [[[0, 0]; 8]; 2], size }
}

pub SmallSolver is Solver {
  fn new_memo(self, max_orderings: Size?, for_guesses: Bool) -> Memo<PackedLine> {
    Memo(max_orderings, for_guesses, u64(0))
  }

  fn add(edit self, hint: Hint) {
    match hint {
      :clue(clue) => @add_clue(clue)
      :given(cell, height) =>
        @cells[8 * cell.row + cell.column] &= u8(1) << (height - 1 + @padding())
    }
  }

  fn settle(edit self, edit memo: Memo<PackedLine>) -> Bool {
    if memo.max_orderings is some(limit) {
      @settle_within(edit memo, limit)
    } else {
      @settle_fully(edit memo)
    }
  }

  fn rule_out_wrong_guesses(edit self, edit memo: Memo<PackedLine>, solved: SmallSolver) {
    @try_guesses(edit memo, solved.cells)
  }

  fn is_full(self) -> Bool {
    masks.bitmask_x64(k => @cells[k] & (@cells[k] -% 1) != 0) == 0
  }

  fn marks(self, cell: Cell) -> Heights {
    Heights { bits: u16(@cells[8 * cell.row + cell.column] >> @padding()) << 1 }
  }
}

fn SmallSolver.padding(self) -> Int { ranked_size - @size }

inline fn SmallSolver.add_clue(edit self, clue: Clue) {
  (direction, index) = (Int(clue.line.direction), clue.line.index)
  count = eights.seeing_more(u8(clue.count), if clue.end is :start { 0 } else { @padding() })
  readings.add_clue(edit @clues[direction][index][Int(clue.end)], count)
  @studied[direction].store_le64(8 * index, 0)
  allowed = readings.padded(@size, readings.allowed_by(@size, clue.end, clue.count))
  (first, stride) = if direction == 0 { (8 * index, 1) } else { (index, 8) }
  for at in 0..8 { @cells[first + at * stride] &= u8.wrap(allowed >> (8 * at)) }
}

simd fn SmallSolver.settle_fully(edit self, edit memo: Memo<PackedLine>) -> Bool {
  @settle_by(edit memo, eight => eight.supported())
}

simd fn SmallSolver.settle_within(edit self, edit memo: Memo<PackedLine>, limit: Size) -> Bool {
  @settle_by(edit memo, eight => {
    var total = 0
    found = eight.supported_if_few(edit total, limit)
    if total > limit { eight.marks } else { found }
  })
}

// Singles are found in all the lines at once, for less than it costs to read one line's orderings.
inline fn SmallSolver.settle_by(
  edit self,
  edit memo: Memo<PackedLine>,
  narrow: fn(Eight) -> PackedLine,
) -> Bool {
  var cells = copy @cells, direction = 0
  loop {
    loop {
      before = cells
      cells = without_singles(before)
      if masks.bitmask_x64(k => cells[k] != before[k]) == 0 { break }
    }

    crossing = transposed(cells)
    unstudied = changed_lines(crossing, @studied[1 - direction])
    if unstudied | changed_lines(cells, @studied[direction]) == 0 {
      @cells = if direction == 0 { cells } else { crossing }
      return true
    }

    direction = 1 - direction
    edit lines = @studied[direction]
    lines = crossing
    for index in bits.ones(unstudied) {
      (marks, clues) = (lines.load_le64(8 * index), @clues[direction][index])
      after = memo.narrowed(
        clues,
        marks,
        marks *% 0x9e37_79b9_7f4a_7c15,
        (a, b) => a != b,
        () => {
          narrow(Eight { marks, front_clue: clues[0], back_clue: clues[1] })
        },
      )

      if after == 0 { return false }
      lines.store_le64(8 * index, after)
    }

    cells = lines
  }
}

inline fn changed_lines(cells: Cells, earlier: Cells) -> u8 {
  var changed: u8 = 0
  for k in 0..8 {
    changed |= if cells.load_le64(8 * k) != earlier.load_le64(8 * k) { u8(1) << k } else { 0 }
  }

  changed
}

inline fn transposed(cells: Cells) -> Cells {
  var turned: Cells = [0; 64]
  for k in 0..64 { turned[k] = cells[k % 8 * 8 + k / 8] }
  turned
}

// Removes the placed heights from the other cells, and places each height that has only one place.
inline fn without_singles(cells: Cells) -> Cells {
  var own: Cells = [0; 64], after: Cells = [0; 64]
  for k in 0..64 {
    own[k] = if cells[k] & (cells[k] -% 1) == 0 { cells[k] } else { 0 }
  }

  (row_placed, row_repeated) = survey<1>(cells, own)
  (column_placed, column_repeated) = survey<8>(cells, own)
  for k in 0..64 {
    only_here = cells[k] & ~(row_repeated[k] & column_repeated[k])
    unplaced = (cells[k] & ~(row_placed[k] | column_placed[k])) | own[k]
    after[k] = if only_here != 0 { only_here } else { unplaced }
  }

  after
}

// Gives each cell the heights that are placed in its line, and those that it has in several cells.
inline fn survey<stride>(cells: Cells, own: Cells) -> (Cells, Cells) {
  var placed = copy own, anywhere = copy cells, repeated: Cells = [0; 64]
  for step in 0..3 {
    (was_placed, was_anywhere, was_repeated) = (placed, anywhere, repeated)
    for k in 0..64 {
      other = k ^ (stride << step)
      placed[k] = was_placed[k] | was_placed[other]
      anywhere[k] = was_anywhere[k] | was_anywhere[other]
      repeated[k] = was_repeated[k] | was_repeated[other] | (was_anywhere[k] & was_anywhere[other])
    }
  }

  (placed, repeated)
}

// Goes round the cells that have two marks. Bit k of a mask is cells[k].
simd fn SmallSolver.try_guesses(edit self, edit memo: Memo<PackedLine>, solved: Cells) {
  var harmless: u64 = 0, passed: u64 = 0
  loop {
    untried = ~harmless & masks.bitmask_x64(k => {
      wrong = @cells[k] ^ solved[k]
      (wrong != 0) & (wrong & (wrong -% 1) == 0)
    })

    if untried == 0 { return }
    at = (if untried & ~passed != 0 { untried & ~passed } else { untried }).trailing_zeros()
    passed = (u64(1) << at) - 1
    var trial = copy self
    for k in 0..64 {
      trial.cells[k] ^= if u8(k) == u8(at) { solved[k] } else { 0 }
    }

    if trial.settle(edit memo) {
      // A guess that this one implies can't lead any further than it did.
      harmless |= masks.bitmask_x64(k => trial.cells[k] & solved[k] == 0)
    } else {
      @cells[at] = solved[at]
      if not @settle(edit memo) { panic("marks that fit a solution reached a dead end") }
      harmless = 0
    }
  }
}
