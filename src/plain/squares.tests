// Makes random solved grids.
import random { Rng }
import ./catalog { Catalog }
import ../heights { Heights }
import ./orderings { Orderings }
import ../puzzle { Grid }

// Draws each row from the orderings that repeat no height of the rows above. There's always one,
// since Hall's theorem lets any Latin rectangle be extended.
pub fn random_grid(catalog: Catalog, edit rng: Rng) -> Grid {
  var grid = Grid(), fitting = Orderings.all(catalog), unused = heights.blank_line(catalog.size)
  for _ in 0..catalog.size {
    fitting.keep_marks(catalog, unused)
    row = fitting.get(catalog, rng.below(fitting.count()))
    for at, height in row { unused[at] = unused[at].without(Heights.only(height)) }
    grid.push(row)
  }

  grid
}
