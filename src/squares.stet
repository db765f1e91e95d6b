// Makes random solved grids.
import random { Rng }
import ./heights { Heights, LineMarks }
import ./puzzle { Grid, GridSize, Height, max_size }

// Has an entry for each set of heights, in which bit h - 1 stands for height h.
type Endings = [u32; 1 << max_size]

// Draws each row from the orderings that repeat no height of the rows above. There's always one,
// since Hall's theorem lets any Latin rectangle be extended.
pub fn random_grid(size: GridSize, edit rng: Rng) -> Grid {
  var grid = Grid(), unused = heights.blank_line(size), endings: Endings = [0; 1 << max_size]
  for above in 0..size {
    count_endings(size, unused, size - above, edit endings)
    row = ordering_at(size, unused, endings, rng.below(endings[(1 << size) - 1]))
    for at, height in row { unused[at] = unused[at].without(Heights.only(height)) }
    grid.push(row)
  }

  grid
}

// Counts the ways for each set of heights to fill the last cells of a line, where every cell has
// `choices` marks.
fn count_endings(size: GridSize, marks: LineMarks, choices: GridSize, edit endings: Endings) {
  var bits = [[u16(0); max_size]; max_size]
  for at in 0..size {
    var left = marks[at].bits >> 1
    for edit bit in bits[at][..choices] {
      bit = u16(1) << left.trailing_zeros()
      left ^= bit
    }
  }

  endings[..1 << size].fill(0)
  endings[0] = 1
  for set in 1..1 << size {
    // Flipping a height that the set lacks gives a later set, whose count is still 0.
    var ways = 0
    for bit in bits[size - set.count_ones()][..choices] { ways += endings[set ^ Int(bit)] }
    endings[set] = u32(ways)
  }
}

// Returns the ordering that has `index` before it in dictionary order, of those that fit the marks.
fn ordering_at(size: GridSize, marks: LineMarks, endings: Endings, index: Int) -> List<Height> {
  var to_skip = index, left = Heights.up_to(size)
  List.filled_by(size, at => {
    var choices = marks[at].within(left)
    loop {
      height = choices.lowest() else panic("the index is past the last ordering")
      rest = left.without(Heights.only(height))
      if to_skip < endings[rest.bits >> 1] {
        left = rest
        return height
      }

      to_skip -= endings[rest.bits >> 1]
      choices = choices.without(Heights.only(height))
    }
  })
}
