// A puzzle that's being explained: each cell's pencil marks, and each line's clues.
//
// A deduction narrows one line, and so the marks of the lines that cross it. Those are then looked
// at again, until nothing changes.
import ./heights { Heights, LineMarks }
import ./puzzle { Cell, Clue, GridSize, Hint, Line }
import ./readings { Clues }
import ./singles
import ./steps { DeadEnd, Deduction }

type LineState {
  line: Line,
  marks: LineMarks,
  clues: Clues = [0, 0],
  count: Size = Size.largest(),  // of the orderings, when they were last counted
}

// Each cell's marks are held twice, by its row and by its column. Bit i of a mask is lines[i].
pub type Board {
  pub readonly size: GridSize,
  lines: List<LineState>,
  unscanned: u32 = 0,   // the lines that have changed since they were scanned for singles
  unstudied: u32 = 0,   // and since their orderings were read
  scan_from: Size = 0,  // scans go round the lines, so that each gathers several changes
}

pub type Progress = deduced(Deduction) | dead_end(DeadEnd) | stuck

pub fn Board.new(size: GridSize) -> Board {
  lines = puzzle.lines(size).map(line => LineState { line, marks: heights.blank_line(size) })
  Board { size, lines }
}

pub fn Board.marks(self, cell: Cell) -> Heights { @lines[cell.row].marks[cell.column] }

pub fn Board.is_full(self) -> Bool {
  @lines[..@size].all(row => row.marks[..@size].all(marks => marks.count() == 1))
}

pub fn Board.add(edit self, hint: Hint) {
  match hint {
    :clue(clue) => _ = @add_clue(clue)
    :given(cell, height) => @restrict(cell, Heights.only(height))
  }
}

// Also makes the deduction that follows from the clue by itself, if that removes anything.
pub fn Board.add_clue(edit self, clue: Clue) -> Deduction? {
  slot = @slot(clue.line)
  readings.add_clue(edit @lines[slot].clues[Int(clue.end)], u8(clue.count))
  @unstudied |= u32(1) << slot

  before = @lines[slot].marks
  var after = heights.to_marks(readings.allowed_by(@size, clue.end, clue.count))
  for at, marks in before { after[at] = after[at].within(marks) }
  if after == before { return none }
  @apply(Deduction { line: clue.line, reason: :clue(clue), before, after })
}

// Removes all but these heights from a cell.
pub fn Board.restrict(edit self, cell: Cell, allowed: Heights) {
  marks = @marks(cell).within(allowed)
  if marks == @marks(cell) { return }
  column_slot = @size + cell.column
  @lines[cell.row].marks[cell.column] = marks
  @lines[column_slot].marks[cell.row] = marks
  changed = (u32(1) << cell.row) | (u32(1) << column_slot)
  @unscanned |= changed
  @unstudied |= changed
}

// Like `deduce`, but it counts every line first. So it sees a dead end at once, and the line that
// it reads really has the fewest orderings. That's slower, and gives a simpler way to the same end.
pub fn Board.deduce_easiest(edit self) -> Progress {
  for edit state in @lines {
    state.recount(@size)
    if state.count == 0 {
      return :dead_end(DeadEnd { line: state.line, marks: state.marks })
    }
  }

  @deduce()
}

// Makes one deduction. Singles come first, and then the line that had the fewest orderings when it
// was last counted.
fn Board.deduce(edit self) -> Progress {
  while @take_unscanned() is some(slot) {
    (line, before) = (@lines[slot].line, @lines[slot].marks)
    match singles.scan(@size, before) {
      :narrowed(reason, after) => return :deduced(@apply(Deduction { line, reason, before, after }))
      :impossible => return :dead_end(DeadEnd { line, marks: before })
      :nothing => {}
    }
  }

  while @shortest_unstudied() is some(slot) {
    @unstudied &= ~(u32(1) << slot)
    @lines[slot].recount(@size)
    (line, before, count) = (@lines[slot].line, @lines[slot].marks, @lines[slot].count)
    if count == 0 { return :dead_end(DeadEnd { line, marks: before }) }
    after = @lines[slot].supported(@size)
    if after == before { continue }

    deduction = @apply(Deduction { line, reason: :orderings(count), before, after })

    // No ordering had the heights that went, so this line has nothing more to give.
    @unstudied &= ~(u32(1) << slot)
    return :deduced(deduction)
  }

  :stuck
}

fn LineState.recount(edit self, size: GridSize) {
  @count = readings.count(size, @clues, heights.to_bits(@marks))
}

simd fn LineState.supported(self, size: GridSize) -> LineMarks {
  heights.to_marks(readings.supported(size, @clues, heights.to_bits(@marks)))
}

fn Board.apply(edit self, deduction: Deduction) -> Deduction {
  for at in 0..@size { @restrict(deduction.line.cell(at), deduction.after[at]) }
  deduction
}

fn Board.slot(self, line: Line) -> Size { Int(line.direction) * @size + line.index }

fn Board.take_unscanned(edit self) -> Size? {
  if @unscanned == 0 { return none }
  ahead = @unscanned >> @scan_from
  slot = if ahead != 0 { @scan_from + ahead.trailing_zeros() } else { @unscanned.trailing_zeros() }
  @unscanned &= ~(u32(1) << slot)
  @scan_from = slot
  slot
}

fn Board.shortest_unstudied(self) -> Size? {
  if @unstudied == 0 { return none }
  var best = @unstudied.trailing_zeros(), left = @unstudied
  while left != 0 {
    slot = left.trailing_zeros()
    if @lines[slot].count < @lines[best].count { best = slot }
    left &= left - 1
  }

  best
}
