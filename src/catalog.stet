// Ranks all the orderings of a line of eight, and holds a bitset over those ranks for each clue and
// for each cell's marks. src/eights.stet and src/readings.stet fit the other sizes to this one.
//
// An ordering is read from the end that its tallest tower is nearer to. It's then a choice of four
// heights for the near half, an arrangement of those, and an arrangement of the far half. A block
// is a run of ranks that share the choice. Within a block, each clue and each mark puts separate
// conditions on the two halves, so a bitset is stored as its two factors: an ordering is in it if
// its near arrangement's bit and its far arrangement's bit are both set. That takes 384 bytes, and
// an intersection is still an `&`.
import ./puzzle { End, Height }
import ./tables { tabulate }

pub const ranked_size = 8  // The lines of a puzzle may be shorter than this, or one longer.
pub const block_count = 56

pub type Half = near | far
pub type Arrangement = Int where 0 <= it < 24
pub type BlockNumber = Int where 0 <= it < block_count
pub data Rank { block: BlockNumber, near: Arrangement, far: Arrangement }

// Has four words for the near half, and then four for the far half. Bit b of a word is block b.
pub type Row = [u64; 8]

// Arrangement a of the near half is word a % 4 of row a / 4, and the far half's is four words on.
pub type Bitset = [Row; 6]

// A clue as the bitsets know it: how many towers it sees, 0 if there's no clue, or `impossible` if
// no ordering can fit it.
pub type ClueCode = u8 where it <= impossible
pub const impossible = 10

// The height of a ninth tower that stands between a clue and the line, or 0 if there's none. The
// line's heights from that one up are then really one taller.
pub type InFront = Int where 0 <= it <= 9

// A half's cells are counted from its own end of the line, and its heights' levels from the lowest.
// Arrangement a gives cell c the level (a % 4) ^ swaps[a / 4][c]. So the four arrangements of a row
// give a cell each level once, and a shuffle of four words lines the levels up with them.
pub const swaps: [[u8; 4]; 6] = [
  [0, 1, 2, 3],
  [0, 1, 3, 2],
  [0, 2, 1, 3],
  [0, 2, 3, 1],
  [0, 3, 1, 2],
  [0, 3, 2, 1],
]

// The far clue also sees some towers of the near half, so each number of those has its own block.
data Block { halves: [[Height; 4]; 2], seen_across: Int }

const blocks = all_blocks()

// For a half and a cell's marks, word l has the blocks in which level l is marked. Bit h - 1 of the
// marks stands for height h.
pub const by_marks: [[[u64; 4]; 256]; 2] = tabulate(
  half => tabulate(
    marks => tabulate(
      level => blocks_where(block => (marks >> (block.halves[half][level] - 1)) & 1 == 1)
    )
  )
)

// Row [l][n] has the blocks in which a half's level l is the height l + n + 1.
pub const by_level: [[Row; 5]; 4] = tabulate(
  level => tabulate(
    step => tabulate(
      word => blocks_where(block => block.halves[word / 4][level] == level + step + 1)
    )
  )
)

// The bitsets for a clue at each half's end, by `clue_number`.
pub const by_clue: [ClueBitsets; 2] = [clue_bitsets(:near), clue_bitsets(:far)]
type ClueBitsets = [Bitset; 10 * (impossible + 1)]

pub inline fn clue_number(in_front: InFront, count: ClueCode) -> u64 {
  u64(in_front * (impossible + 1) + count)
}

// Returns the towers from the near end to the far one.
pub inline fn ordering(rank: Rank) -> [Height; ranked_size] {
  block = blocks[rank.block]
  (near, far) = (arranged(block.halves[0], rank.near), arranged(block.halves[1], rank.far))
  tabulate(at => if at < 4 { near[at] } else { far[ranked_size - 1 - at] })
}

fn clue_bitsets(end: Half) -> ClueBitsets {
  var bitsets: ClueBitsets = [[[0; 8]; 6]; 10 * (impossible + 1)]
  for number, block in blocks {
    for place in 0..48 {
      (row, word) = (place / 8, place % 8)
      towers = arranged(block.halves[word / 4], 4 * row + word % 4)
      for in_front in 0..=9 {
        counts = counts_allowed(block, Half.all[word / 4], towers, end, in_front)
        for count in 0..impossible {
          bitsets[Int(clue_number(in_front, u8(count)))][row][word] |= ((counts >> count) & 1)
            << number
        }
      }
    }
  }

  bitsets
}

// Returns a bit for each count that one half's towers allow a clue, and bit 0 for there being none.
// If the far clue is missing or can't see past a 9, only the first block of each choice is used, so
// that no ordering is in a set twice.
fn counts_allowed(block: Block, half: Half, towers: [Height], end: Half, in_front: InFront) -> u64 {
  unseen = u64(Int(end is :near or block.seen_across == 1))
  if in_front > ranked_size { return 0b11 * unseen }
  first = Int(in_front > 0) + count_seen(towers, :start, in_front)
  across = count_seen(towers, :finish, max(in_front, block.halves[1][3]))
  unseen | match (end, half) {
    (:near, :near) => u64(1) << first
    (:near, :far) => ~u64(1)
    (:far, :near) => if across == block.seen_across { ~u64(1) } else { 0 }
    (:far, :far) => u64(1) << (first + block.seen_across)
  }
}

// Counts the visible towers that have at least some height.
fn count_seen(towers: [Height], end: End, lowest: Int) -> Int {
  var count = 0, tallest = lowest - 1
  for step in 0..4 {
    height = towers[if end is :start { step } else { 3 - step }]
    if height > tallest { (count, tallest) = (count + 1, height) }
  }

  count
}

inline fn arranged(levels: [Height; 4], arrangement: Arrangement) -> [Height; 4] {
  tabulate(cell => levels[(arrangement % 4) ^ Int(swaps[arrangement / 4][cell])])
}

fn all_blocks() -> [Block; block_count] {
  var found = List<Block>()
  all: List<Height> = List.filled_by(ranked_size, at => at + 1)
  for choice in 1 << (ranked_size - 1)..1 << ranked_size {
    if choice.count_ones() != 4 { continue }
    near = all.filter(height => (choice >> (height - 1)) & 1 == 1)
    far = all.filter(height => not near.has(height))
    halves: [[Height; 4]; 2] = [tabulate(l => near[l]), tabulate(l => far[l])]
    for seen_across in 1..=ranked_size - far[3] { found.push(Block { halves, seen_across }) }
  }

  tabulate(number => found[number])
}

fn blocks_where(test: fn(Block) -> Bool) -> u64 {
  var word: u64 = 0
  for number, block in blocks { word |= u64(Int(test(block))) << number }
  word
}
