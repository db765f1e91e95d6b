// Finds the orderings that remain for a line of any size, by reading it as lines of eight.
//
// A line of nine is read once for each height that the cell at one of its ends may have, as eight
// cells behind a tower of that height. So every ordering is in exactly one reading.
import ./bits
import ./catalog { ClueCode, InFront, ranked_size }
import ./eights { Eight, ShortSize, turned }
import ./heights { LineVector, PackedLine, lanes }
import ./puzzle { End, GridSize, max_size }
import ./tables { tabulate }

// The counts at a line's start and its finish.
pub type Clues = [ClueCode; 2]

// A line of nine, as one cell in front of eight.
pub type Nine {
  is_turned: Bool,    // whether the line's finish is at the front
  in_front: u16,      // the marks of the cell in front
  lower: PackedLine,  // the eight cells' marks of heights 1 to 8
  upper: PackedLine,  // and of heights 2 to 9
  front_clue: ClueCode,
  back_clue: ClueCode,
}

// The marks in `lower` that are shorter than each tower in front.
const shorter_than: [PackedLine; max_size + 1] =
  tabulate(height => 0x0101_0101_0101_0101 * (((u64(1) << height) - 1) >> 1))

const allowed_by_clue: [[[LineVector; max_size]; 2]; max_size] = tabulate(
  size_index => tabulate(end => tabulate(count_index => {
    var clues: Clues = [0, 0]
    clues[end] = u8(count_index + 1)
    supported(size_index + 1, clues, heights.to_vector(heights.blank_line(size_index + 1)))
  }))
)

// No ordering fits an end that has two different clues.
pub inline fn add_clue(edit held: ClueCode, count: ClueCode) {
  held = if (held == 0) | (held == count) { count } else { catalog.impossible }
}

// Returns the heights that a clue leaves possible in a line that nothing else is known about.
pub fn allowed_by(size: GridSize, end: End, count: Int) -> read LineVector {
  require 1 <= count <= max_size

  allowed_by_clue[size - 1][Int(end)][count - 1]
}

// Returns the heights that each cell has in at least one of the orderings that remain.
pub simd fn supported(size: GridSize, clues: Clues, marks: LineVector) -> LineVector {
  if size > ranked_size {
    return Nine(clues, marks).narrowed(eight => eight.supported())
  }

  unpadded(size, short_line(size, clues, marks).supported())
}

pub simd fn count(size: GridSize, clues: Clues, marks: LineVector) -> Size {
  if size <= ranked_size { return short_line(size, clues, marks).count() }
  var total: Size = 0
  Nine(clues, marks).for_each_reading(eight => { total += eight.count() })
  total
}

// Lists the orderings that remain in dictionary order, with each height as a decimal digit.
pub simd fn list(size: GridSize, clues: Clues, marks: LineVector) -> List<Int> {
  var found = List<Int>()
  if size <= ranked_size {
    short_line(size, clues, marks).for_each(towers => {
      var digits = 0
      for height in towers[..size] { digits = 10 * digits + height - (ranked_size - size) }
      found.push(digits)
    })
  } else {
    nine = Nine(clues, marks)
    nine.for_each_reading(eight => eight.for_each(towers => {
      var digits = if nine.is_turned { 0 } else { eight.in_front }
      for at in 0..ranked_size {
        height = towers[if nine.is_turned { ranked_size - 1 - at } else { at }]
        digits = 10 * digits + height + Int(height >= eight.in_front)
      }

      found.push(if nine.is_turned { 10 * digits + eight.in_front } else { digits })
    }))
  }

  found.sort()
  found
}

pub inline fn padded(size: ShortSize, marks: LineVector) -> PackedLine {
  (pack(marks, 0, 1) << (ranked_size - size)) | eights.padding[size]
}

pub inline fn unpadded(size: ShortSize, marks: PackedLine) -> LineVector {
  unpack((marks & ~eights.padding[size]) >> (ranked_size - size), 0, 0)
}

inline fn short_line(size: ShortSize, clues: Clues, marks: LineVector) -> Eight {
  back_clue = eights.seeing_more(clues[1], ranked_size - size)
  Eight { marks: padded(size, marks), front_clue: clues[0], back_clue }
}

// The end that has fewer marks goes in front, as that makes fewer readings.
pub inline fn Nine.new(clues: Clues, marks: LineVector) -> Nine {
  is_turned = marks[ranked_size].count_ones() < marks[0].count_ones()
  front = Int(is_turned)
  lower = [pack(marks, 1, 1), pack(marks, 0, 1).swap_bytes()]
  upper = [pack(marks, 1, 2), pack(marks, 0, 2).swap_bytes()]
  Nine {
    is_turned,
    in_front: marks[ranked_size * front],
    lower: lower[front],
    upper: upper[front],
    front_clue: clues[front],
    back_clue: clues[1 - front],
  }
}

// Narrows each reading's marks, and returns the line's marks that any of them keeps.
pub inline fn Nine.narrowed(self, narrow: fn(Eight) -> PackedLine) -> LineVector {
  var lower: PackedLine = 0, upper: PackedLine = 0, in_front: u64 = 0
  @for_each_reading(eight => {
    marks = narrow(eight)
    lower |= marks & shorter_than[eight.in_front]
    upper |= marks & ~shorter_than[eight.in_front]
    in_front |= u64(Int(marks != 0)) << eight.in_front
  })

  // The eight cells are the line's first eight if it's turned, and otherwise its last.
  last = ((lower >> 56) << 1) | ((upper >> 56) << 2)
  unpack(
    if @is_turned { lower.swap_bytes() } else { (lower <<% 8) | ((in_front >> 1) & 0xff) },
    if @is_turned { upper.swap_bytes() } else { (upper <<% 8) | (in_front >> 2) },
    u16(if @is_turned { in_front } else { last }),
  )
}

inline fn Nine.for_each_reading(self, visit: fn(Eight)) {
  behind_nine = eights.seeing_more(@back_clue, -1)
  for in_front in bits.ones(@in_front) {
    shorter = shorter_than[in_front]
    visit(Eight {
      marks: (@lower & shorter) | (@upper & ~shorter),
      in_front,
      front_clue: @front_clue,
      back_clue: if in_front == max_size { behind_nine } else { @back_clue },
    })
  }
}

// Returns eight cells' marks of eight heights, from the first cell and the lowest height on.
inline fn pack(marks: LineVector, first: Int, lowest: Int) -> PackedLine {
  var bytes = [u8(0); 8]
  for k in 0..8 { bytes[k] = u8.wrap(marks[first + k] >> lowest) }
  bytes.load_le64(0)
}

// Takes the first eight cells' marks of heights 1 to 8 and of heights 2 to 9, and the ninth cell's.
inline fn unpack(lower: PackedLine, upper: PackedLine, ninth: u16) -> LineVector {
  (low, high) = (lower.le_bytes(), upper.le_bytes())
  var marks: LineVector = [0; lanes]
  for k in 0..8 { marks[k] = (u16(low[k]) << 1) | (u16(high[k]) << 2) }
  marks[8] = ninth
  marks
}
