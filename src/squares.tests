test "each row and column has every height once" {
  catalog = Catalog(each(1..=8))
  all_heights: List<puzzle.Height> = List.filled_by(catalog.size, at => at + 1)
  var rng = random.new(1)
  for _ in 0..10 {
    grid = random_grid(catalog, edit rng)
    for line in puzzle.lines(catalog.size) { expect line.towers(grid).sorted() == all_heights }
  }
}

test "all 576 grids of size 4 turn up" {
  catalog = Catalog(4)
  var rng = random.new(1)
  expect Set.of(List.filled_by(8000, _ => random_grid(catalog, edit rng))).size == 576
}
