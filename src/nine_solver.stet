// The solver for size 9, whose marks take a vector for each line.
import masks
import ./heights { Heights, LineVector, lanes }
import ./memo { Memo }
import ./puzzle { Cell, Hint, max_size }
import ./readings { Nine }
import ./sheet { Sheet }
import ./singles
import ./solver { Solver }
import ./sweep { Sweep }

pub type NineSolver {
  sheet: Sheet,
  unstudied: u32 = 0,  // the lines that have changed since their orderings were read
}

pub fn NineSolver.new() -> NineSolver { NineSolver { sheet: Sheet(max_size) } }

pub NineSolver is Solver {
  fn new_memo(self, max_orderings: Size?, for_guesses: Bool) -> Memo<LineVector> {
    Memo(max_orderings, for_guesses, [u16(0); lanes])
  }

  fn add(edit self, hint: Hint) {
    match hint {
      :clue(clue) => {
        slot = sheet.slot_of(clue.line)
        after = @sheet.add_clue(max_size, clue)
        @unstudied |= @sheet.narrow(slot, after) | (u32(1) << slot)
      }
      :given(cell, height) => @unstudied |= @sheet.restrict(cell, Heights.only(height))
    }
  }

  fn settle(edit self, edit memo: Memo<LineVector>) -> Bool {
    if memo.max_orderings is some(limit) {
      @settle_within(edit memo, limit)
    } else {
      @settle_fully(edit memo)
    }
  }

  fn rule_out_wrong_guesses(edit self, edit memo: Memo<LineVector>, solved: NineSolver) {
    @try_guesses(edit memo, solved.sheet.lines[..max_size])
  }

  fn is_full(self) -> Bool { @sheet.is_full() }
  fn marks(self, cell: Cell) -> Heights { @sheet.marks(cell) }
}

// Reading a line's orderings finds its singles too.
simd fn NineSolver.settle_fully(edit self, edit memo: Memo<LineVector>) -> Bool {
  var unstudied = Sweep(@unstudied)
  while not unstudied.is_done() {
    for slot in unstudied.take_pass() {
      after = @narrowed(edit memo, slot, nine => nine.narrowed(eight => eight.supported()))
      if after[0] == 0 { return false }
      unstudied.add(@sheet.narrow(slot, after))
    }
  }

  @unstudied = 0
  true
}

simd fn NineSolver.settle_within(edit self, edit memo: Memo<LineVector>, limit: Size) -> Bool {
  var unstudied = Sweep(@unstudied), unscanned = @unstudied
  while not unstudied.is_done() {
    unstudied.add(@use_singles(unscanned))
    unscanned = 0
    for slot in unstudied.take_pass() {
      after = @narrowed(edit memo, slot, nine => {
        var total = 0
        found = nine.narrowed(eight => if total > limit {
          0
        } else {
          eight.supported_if_few(edit total, limit)
        })

        if total > limit { @sheet.lines[slot] } else { found }
      })

      if after[0] == 0 { return false }
      unscanned |= @sheet.narrow(slot, after)
    }

    unstudied.add(unscanned)
  }

  @unstudied = 0
  true
}

inline fn NineSolver.narrowed(
  self,
  edit memo: Memo<LineVector>,
  slot: Int,
  narrow: fn(Nine) -> LineVector,
) -> LineVector {
  (clues, marks) = (@sheet.clues[slot], @sheet.lines[slot])
  var hash = u64(marks[8]) *% 0x1656_67b1_9e37_79f9
  for half, factor in [u64(0x9e37_79b9_7f4a_7c15), 0xc2b2_ae3d_27d4_eb4f] {
    var word: u64 = 0
    for k in 0..4 { word |= u64(marks[4 * half + k]) << (16 * k) }
    hash +%= word *% factor
  }

  memo.narrowed(
    clues,
    marks,
    hash,
    (a, b) => masks.bitmask_x16(k => a[k] != b[k]) != 0,
    () => narrow(Nine(clues, marks)),
  )
}

// Starts from these lines, and returns those that it changed.
inline fn NineSolver.use_singles(edit self, start: u32) -> u32 {
  var unscanned = Sweep(start), changed: u32 = 0
  while not unscanned.is_done() {
    for slot in unscanned.take_pass() {
      crossing = @sheet.narrow(slot, singles.use_all(@sheet.lines[slot]))
      unscanned.add(crossing | (u32(Int(crossing != 0)) << slot))
    }

    changed |= unscanned.waiting
  }

  changed
}

// Goes round the cells that have two marks, until it has passed every row with no dead end.
simd fn NineSolver.try_guesses(edit self, edit memo: Memo<LineVector>, solution: [LineVector]) {
  require solution.size == max_size

  var harmless = [u16(0); max_size], idle = 0, row = 0
  while idle < max_size {
    marks = @sheet.lines[row]
    untried = masks.bitmask_x16(k => {
      wrong = marks[k] ^ solution[row][k]
      (wrong != 0) & (wrong & (wrong -% 1) == 0)
    }) & ~harmless[row]

    if untried == 0 {
      (idle, row) = (idle + 1, if row + 1 < max_size { row + 1 } else { 0 })
      continue
    }

    cell = Cell { row, column: untried.trailing_zeros() }
    right = Heights { bits: solution[row][cell.column] }
    var trial = copy self
    trial.unstudied = trial.sheet.restrict(cell, @sheet.marks(cell).without(right))
    if trial.settle(edit memo) {
      // A guess that this one implies can't lead any further than it did.
      for other in 0..max_size {
        harmless[other] |= masks.bitmask_x16(
          k => trial.sheet.lines[other][k] & solution[other][k] == 0
        )
      }
    } else {
      @unstudied = @sheet.restrict(cell, right)
      if not @settle(edit memo) { panic("marks that fit a solution reached a dead end") }
      (harmless, idle) = ([0; max_size], 0)
    }
  }
}
