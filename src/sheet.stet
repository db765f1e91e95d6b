// A puzzle's pencil marks and clues, with a vector for each line.
import masks
import ./heights { Heights, LineVector, lanes }
import ./puzzle { Cell, Clue, GridSize, Line, max_size }
import ./readings { Clues }

// Each cell's marks are held twice: row i has slot i, and column i has slot max_size + i. A set of
// lines is a mask, with a bit for each slot.
pub type Sheet {
  pub readonly lines: [LineVector; 2 * max_size],
  pub readonly clues: [Clues; 2 * max_size] = [[0, 0]; 2 * max_size],
}

pub const rows: u32 = (1 << max_size) - 1

pub fn Sheet.new(size: GridSize) -> Sheet {
  var lines = [[u16(0); lanes]; 2 * max_size]
  blank = heights.to_vector(heights.blank_line(size))
  for index in 0..size { (lines[index], lines[max_size + index]) = (blank, blank) }
  Sheet { lines }
}

pub fn slot_of(line: Line) -> Int { Int(line.direction) * max_size + line.index }

pub fn line_in(slot: Int) -> Line {
  Line { direction: if slot < max_size { :row } else { :column }, index: slot % max_size }
}

pub fn Sheet.marks(self, cell: Cell) -> Heights { Heights { bits: @lines[cell.row][cell.column] } }

pub inline fn Sheet.is_full(self) -> Bool {
  var spare: LineVector = [0; lanes]
  for row in 0..max_size {
    for k in 0..lanes { spare[k] |= @lines[row][k] & (@lines[row][k] -% 1) }
  }

  masks.bitmask_x16(k => spare[k] != 0) == 0
}

// Returns what's left of the line's marks by this clue alone, but doesn't remove the rest.
pub inline fn Sheet.add_clue(edit self, size: GridSize, clue: Clue) -> LineVector {
  slot = slot_of(clue.line)
  readings.add_clue(edit @clues[slot][Int(clue.end)], u8(clue.count))
  allowed = readings.allowed_by(size, clue.end, clue.count)
  var after: LineVector = [0; lanes]
  for k in 0..lanes { after[k] = @lines[slot][k] & allowed[k] }
  after
}

// Gives a line fewer marks, and returns the crossing lines that this changes. It doesn't ask first
// whether there are any, as that branch would often be mispredicted.
pub inline fn Sheet.narrow(edit self, slot: Int, after: LineVector) -> u32 {
  changed = masks.bitmask_x16(k => after[k] != @lines[slot][k])
  @lines[slot] = after
  crossing = if slot < max_size { max_size } else { 0 }
  index = slot - (max_size - crossing)
  for at in 0..max_size { @lines[crossing + at][index] = after[at] }
  u32(changed) << crossing
}

// Removes all but these heights from a cell, and returns the lines that this changes.
pub inline fn Sheet.restrict(edit self, cell: Cell, allowed: Heights) -> u32 {
  (row, column) = (cell.row, cell.column)
  marks = @lines[row][column] & allowed.bits
  changed = u32(Int(marks != @lines[row][column]))
  (@lines[row][column], @lines[max_size + column][row]) = (marks, marks)
  (changed << row) | (changed << (max_size + column))
}
