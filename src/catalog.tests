import ./model

fn all_ranks() -> List<Rank> {
  List.filled_by(block_count * 576, n => Rank { block: n / 576, near: n / 24 % 24, far: n % 24 })
}

fn has_rank(bitset: Bitset, rank: Rank) -> Bool {
  near = bitset[rank.near / 4][rank.near % 4]
  far = bitset[rank.far / 4][4 + rank.far % 4]
  ((near & far) >> rank.block) & 1 == 1
}

// Returns the towers from the near end to the far one.
fn in_line(rank: Rank) -> List<Int> {
  towers = ordering(rank).map(height => Int(height))
  towers[..4] + towers[4..].reversed()
}

test "a far clue's bitset holds each ordering that shows its count, once" {
  count = each(0..=9)
  found = all_ranks().filter(rank => has_rank(by_far_clue[count], rank)).map(rank => in_line(rank))
  expected = model.orderings(line_size).filter(
    towers => towers[..4].has(line_size) and (count == 0 or model.seen(towers.reversed()) == count)
  )

  expect found.sorted() == expected
}

test "a near clue's bitset holds just the ranks that show its count" {
  for rank in all_ranks() {
    seen = model.seen(in_line(rank))
    for count, bitset in by_near_clue {
      expect has_rank(bitset, rank) == (count == 0 or count == seen)
    }
  }
}
