import ./model

fn has_rank(bitset: [u64], rank: Size) -> Bool { (bitset[rank / 64] >> (rank % 64)) & 1 == 1 }
fn count_ranks(bitset: [u64]) -> Int { bitset.sum(word => word.count_ones()) }

test "each bitset holds just the orderings that it stands for" {
  size = each(1..=6)
  catalog = Catalog(size)
  expected = model.orderings(size)
  expect catalog.ordering_count == expected.size
  for rank, towers in expected {
    expect catalog.ordering(rank).map(height => Int(height)) == towers
    for n in 1..=size {
      expect has_rank(catalog.with_clue(:start, n), rank) == (model.seen(towers) == n)
      expect has_rank(catalog.with_clue(:finish, n), rank) == (model.seen(towers.reversed()) == n)
      for at in 0..size {
        expect has_rank(catalog.with_tower(at, n), rank) == (towers[at] == n)
      }
    }
  }
}

test "at the largest size, the clues' counts are the Stirling numbers of the first kind" {
  catalog = Catalog(9)
  for at, expected in [40_320, 109_584, 118_124, 67_284, 22_449, 4536, 546, 36, 1] {
    for end in End.all {
      expect count_ranks(catalog.with_clue(end, at + 1)) == expected
    }

    for height in 1..=9 { expect count_ranks(catalog.with_tower(at, height)) == 40_320 }
  }

  expect catalog.ordering(362_879) == [9, 8, 7, 6, 5, 4, 3, 2, 1]
}

test "a clue by itself keeps tall towers away from its end" {
  expect Catalog(5).allowed_by(:start, 4)[..5].map(marks => marks.list())
    == [[1, 2], [1, 2, 3], [1, 2, 3, 4], [1, 2, 3, 4, 5], [1, 2, 3, 4, 5]]
  expect Catalog(4).allowed_by(:finish, 2)[..4].map(marks => marks.list())
    == [[1, 2, 3, 4], [1, 2, 3, 4], [1, 2, 4], [1, 2, 3]]
}
