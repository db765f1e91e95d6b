// Makes random solved grids.
import random { Rng }
import ./heights { Heights, LineMarks }
import ./puzzle { Grid, GridSize, Height, max_size }
import ./tables { tabulate }

// Has an entry for each set of heights, in which bit h - 1 stands for height h. They come after a
// margin of zeros, so that taking any height's bit from any set stays in range.
type Endings = [u16; margin + (1 << max_size)]
const margin = 1 << (max_size - 1)

const set_sizes: [u16; 1 << max_size] = tabulate(set => u16(set.count_ones()))

// Draws each row from the orderings that repeat no height of the rows above. There's always one,
// since Hall's theorem lets any Latin rectangle be extended.
pub fn random_grid(size: GridSize, edit rng: Rng) -> Grid {
  var grid = Grid(), unused = heights.blank_line(size)
  for _ in 0..size {
    endings = count_endings(size, unused)
    var count = 0
    unused[0].for_each(height => { count += ways(endings, Heights.up_to(size), height) })
    row = ordering_at(size, unused, endings, rng.below(count))
    for at, height in row { unused[at] = unused[at].without(Heights.only(height)) }
    grid.push(row)
  }

  grid
}

// Counts the ways for each set of heights to fill the last cells of a line. The set of all of them
// is left out, as its count could be too large.
simd fn count_endings(size: GridSize, marks: LineMarks) -> Endings {
  var endings: Endings = [0; margin + (1 << max_size)]
  endings[margin] = 1
  for cells in 1..size {
    // Taking a bit from a set that lacks it gives an earlier set that's no smaller, whose count is
    // still 0. The sums for sets of other sizes are dropped.
    for block in reverse 0..(1 << size).ceil_div(32) {
      first = margin + 32 * block
      var sums = [u16(0); 32]
      marks[size - cells].for_each(height => {
        smaller = endings[first - (1 << (height - 1))..][..32]
        for k in 0..32 { sums[k] += smaller[k] }
      })

      for k in 0..32 {
        endings[first + k] |= if set_sizes[32 * block + k] == u16(cells) { sums[k] } else { 0 }
      }
    }
  }

  endings
}

// Counts the ways for a set of heights to fill the last cells, with this one first.
fn ways(endings: Endings, set: Heights, first: Height) -> Int {
  endings[margin + Int(set.without(Heights.only(first)).bits >> 1)]
}

// Returns the ordering that has `index` before it in dictionary order, of those that fit the marks.
fn ordering_at(size: GridSize, marks: LineMarks, endings: Endings, index: Int) -> List<Height> {
  var to_skip = index, left = Heights.up_to(size)
  List.filled_by(size, at => {
    var choices = marks[at].within(left)
    loop {
      height = choices.lowest() else panic("the index is past the last ordering")
      if to_skip < ways(endings, left, height) {
        left = left.without(Heights.only(height))
        return height
      }

      to_skip -= ways(endings, left, height)
      choices = choices.without(Heights.only(height))
    }
  })
}
