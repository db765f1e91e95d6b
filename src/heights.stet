// Sets of heights, which serve as a cell's pencil marks, and the forms that a line's marks take.
//
//   Form        Cells            Height h is  Used by
//   LineMarks   9 Heights        bit h        the steps, the audit and the page
//   LineVector  16 lanes of u16  bit h        the board, and the solver for size 9
//   PackedLine  8 bytes          bit h - 1    the bitsets, and the solver for sizes up to 8
//
// `to_vector` and `to_marks` convert between the first two, and src/readings.stet packs and unpacks
// the third. A set of heights that indexes a table, as in src/tallies.stet and src/squares.stet,
// also has height h as bit h - 1, which halves the table.
import ./bits
import ./puzzle { GridSize, Height, max_size }
import ./tables { tabulate }

// Bit h stands for height h.
pub data Heights { bits: u16 = 0 }

// The marks of one line, by position. Those past the end of the line are empty.
pub type LineMarks = [Heights; max_size]

pub const no_marks: LineMarks = [Heights {}; max_size]

// The same marks as bare numbers that fill a vector.
pub type LineVector = [u16; lanes]
pub const lanes = 16

// The marks of a line of eight, with its first cell in the lowest byte. A line of another size is
// first made to stand for one of eight, which renumbers its heights.
pub type PackedLine = u64

pub inline fn to_vector(marks: LineMarks) -> LineVector {
  tabulate(at => if at < max_size { marks[at].bits } else { 0 })
}

pub inline fn to_marks(vector: LineVector) -> LineMarks {
  tabulate(at => Heights { bits: vector[at] })
}

pub fn Heights.only(height: Height) -> Heights {
  claim every other: Height { result.has(other) == (other == height) }

  Heights { bits: u16(1) << height }
}

pub fn Heights.up_to(size: GridSize) -> Heights {
  claim every height: Height { result.has(height) == (height <= size) }

  Heights { bits: (u16(2) << size) - 2 }
}

pub fn Heights.has(self, height: Height) -> Bool { (@bits >> height) & 1 == 1 }
pub fn Heights.count(self) -> Int { @bits.count_ones() }
pub fn Heights.is_empty(self) -> Bool { @bits == 0 }
pub fn Heights.union(self, other: Heights) -> Heights { Heights { bits: @bits | other.bits } }
pub fn Heights.within(self, other: Heights) -> Heights { Heights { bits: @bits & other.bits } }
pub fn Heights.without(self, other: Heights) -> Heights { Heights { bits: @bits & ~other.bits } }

// Returns the height if it's the only one.
pub fn Heights.single(self) -> Height? {
  if @bits.is_power_of_two() { @bits.trailing_zeros() } else { none }
}

pub fn Heights.lowest(self) -> Height? {
  if @bits == 0 { none } else { @bits.trailing_zeros() }
}

// Visits the heights from the lowest up.
pub inline fn Heights.for_each(self, visit: fn(Height)) {
  for height in bits.ones(@bits) { visit(height) }
}

pub fn Heights.list(self) -> List<Height> {
  var heights = List<Height>()
  @for_each(height => heights.push(height))
  heights
}

// Returns the marks of a line that nothing is known about.
pub fn blank_line(size: GridSize) -> LineMarks {
  claim every at in 0..size { result[at] == Heights.up_to(size) }
  claim every at in size..max_size { result[at].is_empty() }

  var marks = no_marks
  for at in 0..size { marks[at] = Heights.up_to(size) }
  marks
}

expect Heights.up_to(9).list() == [1, 2, 3, 4, 5, 6, 7, 8, 9]
expect Heights.up_to(3).without(Heights.only(2)).list() == [1, 3]
expect Heights.up_to(3).within(Heights.only(2)).single() == 2
expect Heights.up_to(2).single() is none and Heights {}.single() is none
