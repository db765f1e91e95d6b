// A slow and plain model of the puzzle, for the tests. It calls none of the program's code.

// Lists the orderings of 1 to size, in dictionary order.
pub fn orderings(size: Int) -> List<List<Int>> {
  var found: List<List<Int>> = [[]]
  for _ in 0..size {
    var longer = List<List<Int>>()
    for start in found {
      for height in 1..=size {
        if not start.has(height) { longer.push(start + [height]) }
      }
    }

    found = longer
  }

  found
}

// Counts the towers that are taller than all those before them.
pub fn seen(towers: [Int]) -> Int {
  var count = 0
  for at, height in towers {
    if towers[..at].all(other => other < height) { count += 1 }
  }

  count
}
