import ./model

fn all_ranks() -> List<Rank> {
  List.filled_by(block_count * 576, n => Rank { block: n / 576, near: n / 24 % 24, far: n % 24 })
}

fn has_rank(bitset: Bitset, rank: Rank) -> Bool {
  near = bitset[rank.near / 4][rank.near % 4]
  far = bitset[rank.far / 4][4 + rank.far % 4]
  ((near & far) >> rank.block) & 1 == 1
}

// Returns the count that a clue at the start of the towers sees.
fn seen_behind(in_front: Int, towers: [Int]) -> Int {
  if in_front == 0 { return model.seen(towers) }
  model.seen([in_front] + towers.map(height => height + Int(height >= in_front)))
}

fn towers_of(rank: Rank) -> List<Int> { ordering(rank).map(height => Int(height)) }

test "a far clue's bitset holds each ordering that shows its count, once" {
  in_front = each(0..=9)
  ranks = all_ranks()
  all = model.orderings(ranked_size).filter(towers => towers[..4].has(ranked_size))
  counts = all.map(towers => seen_behind(in_front, towers.reversed()))
  for count in 0..=impossible {
    bitset = by_clue[1][Int(clue_number(in_front, u8(count)))]
    found = ranks.filter(rank => has_rank(bitset, rank)).map(rank => towers_of(rank))
    var expected = List<List<Int>>()
    for at, towers in all {
      if count == 0 or counts[at] == count { expected.push(towers) }
    }

    expect found.sorted() == expected
  }
}

test "a near clue's bitset holds just the ranks that show its count" {
  in_front = each(0..=9)
  for rank in all_ranks() {
    seen = seen_behind(in_front, towers_of(rank))
    for count in 0..=impossible {
      bitset = by_clue[0][Int(clue_number(in_front, u8(count)))]
      expect has_rank(bitset, rank) == (count == 0 or count == seen)
    }
  }
}
