import ./plain/catalog { Catalog }
import ./plain/squares as plain_squares

test "each row and column of a random grid has every height once" {
  size = each(1..=8)
  all_heights: List<Height> = List.filled_by(size, at => at + 1)
  var rng = random.new(1)
  for _ in 0..10 {
    grid = random_grid(size, edit rng)
    for line in puzzle.lines(size) { expect line.towers(grid).sorted() == all_heights }
  }
}

test "all 576 grids of size 4 turn up" {
  var rng = random.new(1)
  expect Set.of(List.filled_by(8000, _ => random_grid(4, edit rng))).size == 576
}

test "a seed draws the same random grids as in the plain version" {
  catalog = Catalog(each(1..=9))
  var rng = random.new(2), plain_rng = random.new(2)
  for _ in 0..10 {
    expect random_grid(catalog.size, edit rng) == plain_squares.random_grid(catalog, edit plain_rng)
  }
}
