// Ranks all the orderings of a line, and holds a bitset over those ranks for each clue and for each
// height in each cell. Ranks follow dictionary order, and rank r is bit r % 64 of word r / 64.
import ../heights { Heights, LineMarks }
import ../puzzle { End, GridSize, Height, Position, count_visible, max_size }

pub type Bitset = List<u64>

pub type Catalog {
  pub readonly size: GridSize,
  pub readonly ordering_count: Size,
  by_tower: List<Bitset>,
  by_clue: List<Bitset>,
  allowed_by_clue: List<LineMarks>,
}

pub fn Catalog.new(size: GridSize) -> Catalog {
  ordering_count = factorial(size)
  empty = List.filled(ordering_count.ceil_div(64), u64(0))
  var by_tower = List.filled(max_size * max_size, empty), by_clue = List.filled(2 * max_size, empty)
  var towers: List<Height> = List.filled_by(size, at => at + 1)
  for rank in 0..ordering_count {
    (word, bit) = (rank / 64, u64(1) << (rank % 64))
    for at, height in towers { by_tower[tower_slot(at, height)][word] |= bit }
    by_clue[clue_slot(:start, count_visible(towers, :start))][word] |= bit
    by_clue[clue_slot(:finish, count_visible(towers, :finish))][word] |= bit
    advance(edit towers)
  }

  allowed_by_clue = by_clue.map(fitting => heights_in(fitting, by_tower, size))
  Catalog { size, ordering_count, by_tower, by_clue, allowed_by_clue }
}

// Returns the orderings that have this height at this position.
pub fn Catalog.with_tower(self, at: Position, height: Height) -> [u64] {
  @by_tower[tower_slot(at, height)]
}

// Returns the orderings in which this many towers are visible from this end.
pub fn Catalog.with_clue(self, end: End, count: Int) -> [u64] {
  require 1 <= count <= max_size

  @by_clue[clue_slot(end, count)]
}

// Returns the heights that a clue leaves possible in a line that nothing else is known about.
pub fn Catalog.allowed_by(self, end: End, count: Int) -> LineMarks {
  require 1 <= count <= max_size

  @allowed_by_clue[clue_slot(end, count)]
}

// Returns the ordering that has this rank, by reading the rank in the factorial number system.
pub fn Catalog.ordering(self, rank: Size) -> List<Height> {
  require rank < @ordering_count

  var unused: List<Height> = List.filled_by(@size, at => at + 1)
  var towers = List<Height>(), rest = rank
  while not unused.is_empty() {
    per_choice = factorial(unused.size - 1)
    towers.push(unused.remove(rest / per_choice))
    rest %= per_choice
  }

  towers
}

// Returns the heights that each cell has in at least one of these orderings.
fn heights_in(orderings: [u64], by_tower: [Bitset], size: GridSize) -> LineMarks {
  var marks = heights.no_marks
  for at in 0..size {
    for height in 1..=size {
      if overlap(orderings, by_tower[tower_slot(at, height)]) {
        marks[at] = marks[at].union(Heights.only(height))
      }
    }
  }

  marks
}

fn overlap(a: [u64], b: [u64]) -> Bool {
  require a.size == b.size

  for i, word in a {
    if word & b[i] != 0 { return true }
  }

  false
}

fn tower_slot(at: Position, height: Height) -> Int { at * max_size + height - 1 }
fn clue_slot(end: End, count: Int) -> Int { Int(end) * max_size + count - 1 }

fn factorial(n: Int) -> Int {
  var product = 1
  for factor in 2..=n { product *= factor }
  product
}

// Steps to the next ordering in dictionary order. The last one is left as it is.
fn advance(edit towers: [Height]) {
  var tail = towers.size - 1
  while tail > 0 and towers[tail - 1] > towers[tail] { tail -= 1 }
  if tail == 0 { return }
  var successor = towers.size - 1
  while towers[successor] < towers[tail - 1] { successor -= 1 }
  towers.swap(tail - 1, successor)
  towers[tail..].reverse()
}
