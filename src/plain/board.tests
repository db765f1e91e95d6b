// A puzzle that's being solved: each cell's pencil marks, and each line's remaining orderings.
//
// A deduction narrows one line, and so the marks of the lines that cross it. Those are then looked
// at again, until nothing changes.
import ./catalog { Catalog }
import ../heights { Heights, LineMarks }
import ./orderings { Orderings }
import ../puzzle { Cell, Clue, GridSize, Hint, Line }
import ./singles
import ../steps { DeadEnd, Deduction }

type LineState {
  line: Line,
  marks: LineMarks,
  orderings: Orderings,  // narrowed to the marks only when it's needed, which batches the work
  count: Size,           // of the orderings, as they stand
}

// Each cell's marks are held twice, by its row and by its column. Bit i of a mask is lines[i].
pub type Board {
  pub readonly size: GridSize,
  max_orderings: Size,  // a line that has more is left until it has fewer
  lines: List<LineState>,
  unscanned: u32 = 0,   // the lines that have changed since they were scanned for singles
  unstudied: u32 = 0,   // and since their orderings were read
  scan_from: Size = 0,  // scans go round the lines, so that each gathers several changes
}

pub type Progress = deduced(Deduction) | dead_end(DeadEnd) | stuck

pub fn Board.new(catalog: Catalog, max_orderings: Size) -> Board {
  marks = heights.blank_line(catalog.size)
  orderings = Orderings.all(catalog)
  lines = puzzle.lines(catalog.size)
    .map(line => LineState { line, marks, orderings, count: catalog.ordering_count })
  Board { size: catalog.size, max_orderings, lines }
}

pub fn Board.marks(self, cell: Cell) -> Heights { @lines[cell.row].marks[cell.column] }

pub fn Board.is_full(self) -> Bool {
  @lines[..@size].all(row => row.marks[..@size].all(marks => marks.count() == 1))
}

pub fn Board.add(edit self, catalog: Catalog, hint: Hint) {
  match hint {
    :clue(clue) => _ = @add_clue(catalog, clue)
    :given(cell, height) => @restrict(cell, Heights.only(height))
  }
}

// Also makes the deduction that follows from the clue by itself, if that removes anything.
pub fn Board.add_clue(edit self, catalog: Catalog, clue: Clue) -> Deduction? {
  slot = @slot(clue.line)
  edit state = @lines[slot]
  state.orderings.keep_clue(catalog, clue.end, clue.count)
  state.count = state.orderings.count()
  @unstudied |= u32(1) << slot

  before = @lines[slot].marks
  var after = catalog.allowed_by(clue.end, clue.count)
  for at, marks in before { after[at] = after[at].within(marks) }
  if after == before { return none }
  @apply(Deduction { line: clue.line, reason: :clue(clue), before, after })
}

// Removes all but these heights from a cell.
pub fn Board.restrict(edit self, cell: Cell, allowed: Heights) {
  marks = @marks(cell).within(allowed)
  if marks == @marks(cell) { return }
  column_slot = @size + cell.column
  @lines[cell.row].marks[cell.column] = marks
  @lines[column_slot].marks[cell.row] = marks
  changed = (u32(1) << cell.row) | (u32(1) << column_slot)
  @unscanned |= changed
  @unstudied |= changed
}

// Makes deductions until nothing changes, and returns false if they reach a dead end.
pub fn Board.settle(edit self, catalog: Catalog) -> Bool {
  loop {
    match @deduce(catalog) {
      :deduced(_) => {}
      :dead_end(_) => return false
      :stuck => return true
    }
  }
}

// Like `deduce`, but it counts every line first. So it sees a dead end at once, and the line that
// it reads really has the fewest orderings. That's slower, and gives a simpler way to the same end.
pub fn Board.deduce_easiest(edit self, catalog: Catalog) -> Progress {
  for edit state in @lines {
    state.recount(catalog)
    if state.count == 0 {
      return :dead_end(DeadEnd { line: state.line, marks: state.marks })
    }
  }

  @deduce(catalog)
}

// Makes one deduction. Singles come first, and then the line that had the fewest orderings when it
// was last counted.
fn Board.deduce(edit self, catalog: Catalog) -> Progress {
  while @take_unscanned() is some(slot) {
    (line, before) = (@lines[slot].line, @lines[slot].marks)
    match singles.scan(@size, before) {
      :narrowed(reason, after) => return :deduced(@apply(Deduction { line, reason, before, after }))
      :impossible => return :dead_end(DeadEnd { line, marks: before })
      :nothing => {}
    }
  }

  while @shortest_unstudied() is some(slot) {
    @unstudied &= ~(u32(1) << slot)
    @lines[slot].recount(catalog)
    (line, before, count) = (@lines[slot].line, @lines[slot].marks, @lines[slot].count)
    if count == 0 { return :dead_end(DeadEnd { line, marks: before }) }
    if count > @max_orderings { continue }
    after = @lines[slot].orderings.supported(catalog)
    if after == before { continue }

    deduction = @apply(Deduction { line, reason: :orderings(count), before, after })

    // No ordering had the heights that went, so this line has nothing more to give.
    @lines[slot].orderings.note_supported(after)
    @unstudied &= ~(u32(1) << slot)
    return :deduced(deduction)
  }

  :stuck
}

fn LineState.recount(edit self, catalog: Catalog) {
  @orderings.keep_marks(catalog, @marks)
  @count = @orderings.count()
}

fn Board.apply(edit self, deduction: Deduction) -> Deduction {
  for at in 0..@size { @restrict(deduction.line.cell(at), deduction.after[at]) }
  deduction
}

fn Board.slot(self, line: Line) -> Size { Int(line.direction) * @size + line.index }

fn Board.take_unscanned(edit self) -> Size? {
  if @unscanned == 0 { return none }
  ahead = @unscanned >> @scan_from
  slot = if ahead != 0 { @scan_from + ahead.trailing_zeros() } else { @unscanned.trailing_zeros() }
  @unscanned &= ~(u32(1) << slot)
  @scan_from = slot
  slot
}

fn Board.shortest_unstudied(self) -> Size? {
  if @unstudied == 0 { return none }
  var best = @unstudied.trailing_zeros(), left = @unstudied
  while left != 0 {
    slot = left.trailing_zeros()
    if @lines[slot].count < @lines[best].count { best = slot }
    left &= left - 1
  }

  best
}
