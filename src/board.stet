// A puzzle that's being explained, a step at a time.
//
// A deduction narrows one line, and so the marks of the lines that cross it. Those are then looked
// at again, until nothing changes.
import ./heights { Heights, LineVector }
import ./puzzle { Cell, Clue, GridSize, Hint, max_size }
import ./readings
import ./sheet { Sheet }
import ./singles
import ./steps { DeadEnd, Deduction, Reason }

const slot_bits = 5  // These are enough for a sheet's 18 slots.

pub type Board {
  pub readonly size: GridSize,
  max_orderings: Size?,  // a line that has more is left until it has fewer
  sheet: Sheet,
  counts: [u32; 2 * max_size] = [0; 2 * max_size],  // of each line's orderings
  uncounted: u32 = 0,  // the lines that have changed since then
  unscanned: u32 = 0,  // since they were scanned for singles
  unstudied: u32 = 0,  // and since their orderings were read
  scan_from: Size = 0,  // scans go round the lines, so that each gathers several changes
}

pub type Progress = deduced(Deduction) | dead_end(DeadEnd) | stuck

pub fn Board.new(size: GridSize, max_orderings: Size?) -> Board {
  Board { size, max_orderings, sheet: Sheet(size) }
}

pub fn Board.marks(self, cell: Cell) -> Heights { @sheet.marks(cell) }
pub fn Board.is_full(self) -> Bool { @sheet.is_full() }

pub fn Board.add(edit self, hint: Hint) {
  match hint {
    :clue(clue) => _ = @add_clue(clue)
    :given(cell, height) => @restrict(cell, Heights.only(height))
  }
}

// Also makes the deduction that follows from the clue by itself, if that removes anything.
pub fn Board.add_clue(edit self, clue: Clue) -> Deduction? {
  slot = sheet.slot_of(clue.line)
  after = @sheet.add_clue(@size, clue)
  @uncounted |= u32(1) << slot
  @unstudied |= u32(1) << slot
  if after == @sheet.lines[slot] { none } else { @apply(slot, :clue(clue), after) }
}

// Removes all but these heights from a cell.
pub fn Board.restrict(edit self, cell: Cell, allowed: Heights) {
  @note_changes(@sheet.restrict(cell, allowed))
}

// Returns the first line that has no ordering. A reader who's following a guess asks before each
// step, so as to stop as soon as possible.
pub simd fn Board.find_dead_end(edit self) -> DeadEnd? {
  while @uncounted != 0 {
    slot = @uncounted.trailing_zeros()
    @counts[slot] = u32(readings.count(@size, @sheet.clues[slot], @sheet.lines[slot]))
    if @counts[slot] == 0 { return @dead_end_in(slot) }
    @uncounted &= @uncounted - 1
  }

  none
}

// Makes one deduction. Singles come first, and then the line that has the fewest orderings.
pub simd fn Board.deduce_easiest(edit self) -> Progress {
  while @take_unscanned() is some(slot) {
    match singles.scan(@size, @sheet.lines[slot]) {
      :narrowed(reason, after) => return :deduced(@apply(slot, reason, after))
      :impossible => return :dead_end(@dead_end_in(slot))
      :nothing => {}
    }
  }

  if @find_dead_end() is some(dead_end) { return :dead_end(dead_end) }
  while @shortest_unstudied() is some(slot) {
    if @max_orderings is some(limit) and @counts[slot] > limit { break }

    // No ordering has the heights that go, so this line then has nothing more to give.
    @unstudied &= ~(u32(1) << slot)
    after = readings.supported(@size, @sheet.clues[slot], @sheet.lines[slot])
    if after != @sheet.lines[slot] {
      return :deduced(@apply(slot, :orderings(@counts[slot]), after))
    }
  }

  :stuck
}

// A deduction leaves its own line's orderings as they were.
inline fn Board.apply(edit self, slot: Int, reason: Reason, after: LineVector) -> Deduction {
  before = heights.to_marks(@sheet.lines[slot])
  @note_changes(@sheet.narrow(slot, after))
  @unscanned |= u32(1) << slot
  Deduction { line: sheet.line_in(slot), reason, before, after: heights.to_marks(after) }
}

inline fn Board.note_changes(edit self, lines: u32) {
  @uncounted |= lines
  @unscanned |= lines
  @unstudied |= lines
}

fn Board.dead_end_in(self, slot: Int) -> DeadEnd {
  DeadEnd { line: sheet.line_in(slot), marks: heights.to_marks(@sheet.lines[slot]) }
}

inline fn Board.take_unscanned(edit self) -> Size? {
  if @unscanned == 0 { return none }
  ahead = @unscanned >> @scan_from
  slot = if ahead != 0 { @scan_from + ahead.trailing_zeros() } else { @unscanned.trailing_zeros() }
  @unscanned &= ~(u32(1) << slot)
  @scan_from = slot
  slot
}

// A tie goes to the lower slot. Each count is packed above its slot, so that one minimum finds both
// with no branch for each line. A count is at most 9!, which leaves room for that.
inline fn Board.shortest_unstudied(self) -> Size? {
  if @unstudied == 0 { return none }
  var best = u32.max_value()
  for slot, count in @counts {
    packed = (count << slot_bits) | u32(slot)
    best = min(best, if (@unstudied >> slot) & 1 == 1 { packed } else { best })
  }

  Int(best % (1 << slot_bits))
}
