// A set of a line of eight's orderings, as a bitset over their ranks.
//
// Nothing here branches on the set, and each `for k` is one vector instruction. So the functions
// are inlined into a `simd fn`, where the whole bitset stays in registers.
import ./bits
import ./catalog { Bitset, Rank, Row, block_count, swaps }
import ./heights { PackedLine }
import ./tables { tabulate }

pub type Orderings { rows: Bitset }

// Says which cell each row of arrangements gives a level, as `swaps` gives each cell its level.
const unswaps: [[u8; 4]; 6] = tabulate(
  row => tabulate(level => u8(swaps[row].find(u8(level)) else panic("a row has each level")))
)

// Intersects the bitsets of a line's two clues and its eight cells, which start at the near end.
pub inline fn Orderings.fitting(near_clue: u64, far_clue: u64, marks: PackedLine) -> Orderings {
  var rows: Bitset = [[0; 8]; 6]
  (near, far) = (catalog.by_clue[0][Int(near_clue)], catalog.by_clue[1][Int(far_clue)])
  for row in 0..6 {
    for k in 0..8 { rows[row][k] = near[row][k] & far[row][k] }
  }

  for cell in 0..4 {
    var levels: Row = [0; 8]
    for k in 0..4 {
      levels[k] = catalog.by_marks[0][u8.wrap(marks >> (8 * cell))][k]
    }

    for k in 0..4 {
      levels[4 + k] = catalog.by_marks[1][u8.wrap(marks >> (56 - 8 * cell))][k]
    }

    for row in 0..6 {
      for k in 0..8 { rows[row][k] &= levels[k ^ Int(swaps[row][cell])] }
    }
  }

  Orderings { rows }
}

// Returns the heights that each cell has in at least one ordering.
pub inline fn Orderings.supported(self) -> PackedLine {
  at_level = @cells_by_level()
  partnered = in_other_half(at_level[0])
  var with_height = [[u64(0); 8]; 8]
  for level in 0..4 {
    var live: Row = [0; 8]
    for k in 0..8 { live[k] = at_level[level][k] & partnered[k] }
    for step in 0..5 {
      for k in 0..8 {
        with_height[level + step][k] |= live[k] & catalog.by_level[level][step][k]
      }
    }
  }

  // The blocks leave a word's top byte free, so the heights are gathered there.
  var found: Row = [0; 8], marks = [u8(0); 8]
  for height in 0..8 {
    flag = u64(1) << (block_count + height)
    for k in 0..8 {
      found[k] |= if with_height[height][k] != 0 { flag } else { 0 }
    }
  }

  // The far half's cells are counted from the far end. So cell k of the line is that half's cell
  // 7 - k, which is in word 4 + (7 - k).
  for k in 0..8 {
    marks[k] = u8(found[if k < 4 { k } else { 11 - k }] >> block_count)
  }

  marks.load_le64(0)
}

// Each block has its near arrangements times its far ones. Those numbers are added up for all the
// blocks at once, with a row for each binary digit.
pub inline fn Orderings.count(self) -> Int {
  (ones_a, twos_a) = add(@rows[0], @rows[1], @rows[2])
  (ones_b, twos_b) = add(@rows[3], @rows[4], @rows[5])
  (ones, twos_c) = add(ones_a, ones_b, [0; 8])
  (twos, fours) = add(twos_a, twos_b, twos_c)
  digits = [ones, twos, fours]

  // Of the 16 pairs of a near word and a far word, each half of the row takes 8.
  var totals: Row = [0; 8]
  for i in 0..3 {
    for j in 0..3 {
      var pairs: Row = [0; 8]
      for turn in 0..2 {
        for k in 0..8 {
          partner = k ^ (if k < 4 { 4 } else { 6 }) ^ turn
          pairs[k] += u64((digits[i][k] & digits[j][partner]).count_ones())
        }
      }

      for k in 0..8 { totals[k] += pairs[k] << (i + j) }
    }
  }

  var total: u64 = 0
  for k in 0..8 { total += totals[k] }
  Int(total)
}

pub inline fn Orderings.for_each(self, visit: fn(Rank)) {
  var in_half = [u64(0); 2]
  for row in @rows {
    for k in 0..8 { in_half[k / 4] |= row[k] }
  }

  for block in bits.ones(in_half[0] & in_half[1]) {
    var arrangements = [u64(0); 2]
    for number, row in @rows {
      for k in 0..8 {
        arrangements[k / 4] |= ((row[k] >> block) & 1) << (4 * number + k % 4)
      }
    }

    for near in bits.ones(arrangements[0]) {
      for far in bits.ones(arrangements[1]) { visit(Rank { block, near, far }) }
    }
  }
}

// Word k of row l has the blocks in which some arrangement of its half gives cell k the level l.
inline fn Orderings.cells_by_level(self) -> [Row; 4] {
  // Rows that need the same shuffle are joined first.
  var joined = [[[u64(0); 8]; 4]; 4], found = [[u64(0); 8]; 4]
  for row in 0..6 {
    var lowest: Row = [0; 8]
    for k in 0..8 { lowest[k] = @rows[row][k / 4 * 4 + Int(swaps[row][k % 4])] }
    for level in 0..4 {
      for k in 0..8 { joined[level][unswaps[row][level]][k] |= lowest[k] }
    }
  }

  found[0] = joined[0][0]
  for level in 1..4 {
    for shuffle in 1..4 {
      for k in 0..8 { found[level][k] |= joined[level][shuffle][k ^ shuffle] }
    }
  }

  found
}

// Gives each word the blocks that any word of the other half has.
inline fn in_other_half(row: Row) -> Row {
  var pairs: Row = [0; 8], found: Row = [0; 8]
  for k in 0..8 { pairs[k] = row[k] | row[k ^ 1] }
  for k in 0..8 { found[k] = pairs[k ^ 4] | pairs[k ^ 6] }
  found
}

// Adds three bits in each place, and returns the sum's low and high digits.
inline fn add(a: Row, b: Row, c: Row) -> (Row, Row) {
  var low: Row = [0; 8], high: Row = [0; 8]
  for k in 0..8 { low[k] = a[k] ^ b[k] ^ c[k] }
  for k in 0..8 { high[k] = (a[k] & b[k]) | (c[k] & (a[k] | b[k])) }
  (low, high)
}
