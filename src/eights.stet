// A line of eight with its clues, read from whichever ends its tallest tower may be nearer to.
//
// A shorter line stands in for one of eight by being followed by towers that are shorter than its
// own, in falling order.
import ./catalog { ClueCode, InFront, ranked_size }
import ./heights { PackedLine }
import ./orderings { Orderings }
import ./puzzle { Height }
import ./tables { tabulate }

pub type ShortSize = Int where 1 <= it <= ranked_size

// The marks start at the front.
pub data Eight {
  marks: PackedLine,
  in_front: InFront = 0,
  front_clue: ClueCode,
  back_clue: ClueCode,
}

// The marks of the towers that follow a line of each size.
pub const padding: [PackedLine; ranked_size + 1] = tabulate(size => {
  var marks: PackedLine = 0
  for at in size..ranked_size { marks |= u64(1) << (8 * at + ranked_size - 1 - at) }
  marks
})

// Returns what a clue comes to if it sees more towers, or fewer.
pub inline fn seeing_more(count: ClueCode, more: Int) -> ClueCode {
  seen = Int(count) + more
  if count == 0 { 0 } else if 1 <= seen <= ranked_size { u8(seen) } else { catalog.impossible }
}

// Returns the heights that each cell has in at least one of the orderings that remain.
pub inline fn Eight.supported(self) -> PackedLine {
  var found: PackedLine = 0
  @for_each_end((is_from_back, fitting) => { found |= turned(fitting.supported(), is_from_back) })
  found
}

// Also adds the orderings to a total. Once that's above the limit, the result means nothing.
pub inline fn Eight.supported_if_few(self, edit total: Int, limit: Size) -> PackedLine {
  var found: PackedLine = 0
  @for_each_end((is_from_back, fitting) => {
    total += fitting.count()
    if total <= limit { found |= turned(fitting.supported(), is_from_back) }
  })

  found
}

pub inline fn Eight.count(self) -> Int {
  var total = 0
  @for_each_end((_, fitting) => { total += fitting.count() })
  total
}

// Visits the orderings that remain, each from the front.
pub inline fn Eight.for_each(self, visit: fn([Height; ranked_size])) {
  @for_each_end((is_from_back, fitting) => fitting.for_each(rank => {
    var towers = catalog.ordering(rank)
    if is_from_back { towers.reverse() }
    visit(towers)
  }))
}

pub inline fn turned(marks: PackedLine, is_turned: Bool) -> PackedLine {
  if is_turned { marks.swap_bytes() } else { marks }
}

// The catalog only has the orderings whose tallest tower is in the near half. So the line is read
// from each end whose half has a mark for that tower.
inline fn Eight.for_each_end(self, visit: fn(Bool, Orderings)) {
  front = catalog.clue_number(@in_front, @front_clue)
  back = catalog.clue_number(0, @back_clue)
  var tallest = @marks & 0x8080_8080_8080_8080  // The top bit of each cell is height 8.
  while tallest != 0 {
    is_from_back = u32.wrap(tallest) == 0
    tallest = if is_from_back { 0 } else { tallest & 0xffff_ffff_0000_0000 }
    (near, far) = if is_from_back { (back, front) } else { (front, back) }
    visit(is_from_back, Orderings.fitting(near, far, turned(@marks, is_from_back)))
  }
}
