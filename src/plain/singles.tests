// The deductions that need no bitsets, as they only use the rule that a line has each height once.
import ../heights { Heights, LineMarks }
import ../puzzle { GridSize }
import ../steps { Reason }

pub type Finding = narrowed(Reason, LineMarks) | impossible | nothing

pub fn scan(size: GridSize, marks: LineMarks) -> Finding {
  var placed = Heights {}, anywhere = Heights {}, repeated = Heights {}
  for cell in marks[..size] {
    if cell.single() is some(height) {
      if placed.has(height) { return :impossible }
      placed = placed.union(cell)
    }

    repeated = repeated.union(anywhere.within(cell))
    anywhere = anywhere.union(cell)
  }

  if anywhere != Heights.up_to(size) { return :impossible }

  var after = marks
  if not placed.within(repeated).is_empty() {
    for edit cell in after[..size] {
      if cell.single() is none { cell = cell.without(placed) }
      if cell.is_empty() { return :impossible }
    }

    return :narrowed(:placed, after)
  }

  height = anywhere.without(repeated).without(placed).lowest() else return :nothing
  for edit cell in after[..size] {
    if cell.has(height) { cell = Heights.only(height) }
  }

  :narrowed(:only_place(height), after)
}
