// Finds the orderings that remain for a line of any size, by reading it as lines of eight.
//
// A shorter line is followed by towers that are shorter than its own, in falling order. A line of
// nine is read once for each place that its 1 may have, without that cell, since a 1 only shows
// when it's at an end. Each of those is read from both ends. So every ordering is in exactly one
// reading, and the marks usually rule out all but a few readings.
import arrays
import masks
import ./catalog { Count, line_size }
import ./heights { LineBits, lanes }
import ./orderings { Orderings }
import ./puzzle { End, GridSize, max_size }

// The counts at a line's start and its finish. Each is 0 if there's no clue.
pub type Clues = [ClueCount; 2]
type ClueCount = u8 where it <= clashing

const clashing = max_size + 1  // No ordering fits an end that has two different clues.

type Lane = u8 where it < lanes
type Source = u8 where it < line_size

data Reading {
  near_end: u8 where it < 2,
  counts: [[Count; clashing + 1]; 2],  // what the near and the far clue become
  cells: [Lane; line_size],            // the position that each of the eight stands for
  sources: [Source; lanes],            // and which of the eight each position is
  caps: LineBits,                      // the most that a position's marks can come to
}

// All that's precomputed for one size. Bit p of a mask is position p.
pub type Readings {
  pub readonly size: GridSize,
  padding: [u8; lanes],   // the marks of the towers that follow a short line
  near_cells: [u16; 32],  // for each reading, a mask of where it has the tallest tower
  left_out: [u16; 32],    // and one of the cell that it takes to be 1, if any
  readings: [Reading; 2 * max_size],
}

const by_size: [Readings; max_size] = arrays.filled_by(index => plan(index + 1))

const allowed_by_clue: [[[LineBits; max_size]; 2]; max_size] = arrays.map(
  by_size,
  line => arrays.filled_by(end => arrays.filled_by(index => {
    var clues: Clues = [0, 0]
    clues[end] = u8(index + 1)
    line.supported(clues, heights.to_bits(heights.blank_line(line.size)))
  })),
)

pub inline fn add_clue(edit clues: Clues, end: End, count: Int) {
  require 1 <= count <= max_size

  edit held = clues[Int(end)]
  held = if (held == 0) | (held == count) { u8(count) } else { clashing }
}

pub fn of_size(size: GridSize) -> read Readings { by_size[size - 1] }

// Returns the heights that a clue leaves possible in a line that nothing else is known about.
pub fn allowed_by(size: GridSize, end: End, count: Int) -> read LineBits {
  require 1 <= count <= max_size

  allowed_by_clue[size - 1][Int(end)][count - 1]
}

// Returns the heights that each cell has in at least one of the orderings that remain.
pub inline fn Readings.supported(self, clues: Clues, marks: LineBits) -> LineBits {
  var found = [u16(0); lanes]
  @for_each_reading(clues, marks, (reading, fitting) => {
    reading.add_marks(fitting.supported(), edit found)
    true
  })

  @line_marks(found)
}

// The same, but returns none if more orderings remain than the limit.
pub inline fn Readings.supported_if_few(
  self,
  clues: Clues,
  marks: LineBits,
  limit: Size,
) -> LineBits? {
  var found = [u16(0); lanes], total = 0
  @for_each_reading(clues, marks, (reading, fitting) => {
    total += fitting.count()
    if total > limit { return false }
    reading.add_marks(fitting.supported(), edit found)
    true
  })

  if total > limit { none } else { @line_marks(found) }
}

// Counts the orderings that remain, but may stop anywhere above the limit.
pub simd fn Readings.count(self, clues: Clues, marks: LineBits, limit: Size) -> Size {
  var total: Size = 0
  @for_each_reading(clues, marks, (_, fitting) => {
    total += fitting.count()
    total <= limit
  })

  total
}

// Lists the orderings that remain in dictionary order, with each height as a hexadecimal digit.
pub simd fn Readings.list(self, clues: Clues, marks: LineBits) -> List<Int> {
  var found = List<Int>()
  @for_each_reading(clues, marks, (reading, fitting) => {
    fitting.for_each(rank => {
      towers = catalog.ordering(rank)
      var digits = 0
      for at in 0..@size {
        height = if reading.caps[at] == 1 { 1 } else { towers[reading.sources[at]] + @size - 8 }
        digits = 16 * digits + height
      }

      found.push(digits)
    })

    true
  })

  found.sort()
  found
}

// Visits the readings that the marks allow, until `visit` returns false.
inline fn Readings.for_each_reading(
  self,
  clues: Clues,
  marks: LineBits,
  visit: fn(Reading, Orderings) -> Bool,
) {
  var shifted = [u8(0); lanes]
  for k in 0..lanes {
    shifted[k] = u8.wrap((marks[k] <<% (max_size - @size)) >> 2) | @padding[k]
  }

  tallest = masks.bitmask_x16(k => shifted[k] >= 128)
  shortest = masks.bitmask_x16(k => marks[k] & 2 != 0)
  var left =
    masks.bitmask_x32(k => (@near_cells[k] & tallest != 0) & (@left_out[k] & ~shortest == 0))

  while left != 0 {
    reading = @readings[left.trailing_zeros()]
    left &= left - 1
    near_clue = reading.counts[0][clues[reading.near_end]]
    far_clue = reading.counts[1][clues[1 - reading.near_end]]
    eight = arrays.map(reading.cells, at => shifted[at])
    if not visit(reading, Orderings.fitting(near_clue, far_clue, eight)) { return }
  }
}

// Adds marks to a line's, in which the tallest height is bit 8. The cell that's left out takes
// another cell's marks, which its cap turns into bit 0 if the reading has any ordering.
inline fn Reading.add_marks(self, eight: orderings.Marks, edit found: LineBits) {
  for k in 0..lanes { found[k] |= min(u16(eight[@sources[k]]) << 1, @caps[k]) }
}

inline fn Readings.line_marks(self, found: LineBits) -> LineBits {
  var marks: LineBits = [0; lanes]
  for k in 0..lanes { marks[k] = (found[k] <<% 1) >> (max_size - @size) }
  marks
}

fn plan(size: GridSize) -> Readings {
  var padding = [u8(0); lanes], near_cells = [u16(0); 32], left_out = [u16(0); 32]
  for at in size..line_size { padding[at] = u8(1) << (line_size - 1 - at) }

  // Below size 9, position 8 is past the end, and leaving it out is the only choice.
  readings: [Reading; 2 * max_size] =
    arrays.filled_by(number => plan_reading(size, line_size - number / 2, End.all[number % 2]))

  for number in 0..if size > line_size { readings.size } else { 2 } {
    for at in readings[number].cells[..4] { near_cells[number] |= u16(1) << at }
    if size > line_size { left_out[number] = u16(1) << (line_size - number / 2) }
  }

  Readings { size, padding, near_cells, left_out, readings }
}

fn plan_reading(size: GridSize, left_out: Int, near_end: End) -> Reading {
  var order = List.filled_by(max_size, at => u8(at)).filter(at => at != left_out)
  if near_end is :finish { order.reverse() }
  order[4..].reverse()

  // The padding all shows from the finish, and a 1 that's left out no longer shows from its end.
  gained = if size > line_size {
    [-Int(left_out == 0), -Int(left_out == line_size)]
  } else {
    [0, line_size - size]
  }

  Reading {
    near_end: u8(Int(near_end)),
    counts: arrays.filled_by(
      half => arrays.filled_by(count => moved_count(count, gained[half ^ Int(near_end)]))
    ),
    cells: arrays.filled_by(k => order[k]),
    sources: arrays.filled_by(at => u8(order.find(u8(at)) else 0)),
    caps: arrays.filled_by(at => if at >= size { 0 } else if at == left_out { 1 } else { 0xffff }),
  }
}

// No ordering of eight shows 9, so that stands for any count that can't be.
fn moved_count(count: Int, gained: Int) -> Count {
  if count == 0 { 0 } else if 1 <= count + gained <= line_size { u8(count + gained) } else { 9 }
}
