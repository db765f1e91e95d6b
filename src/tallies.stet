// Counts the towers that a line's two clues see, in one pass from its start.
//
// A tower shows from the start if no taller one is used yet, and from the finish if all the taller
// ones are. So that only depends on the set of used heights, in which bit h - 1 is height h.
import ./puzzle { End, GridSize, Height, is_ordering, seen_from_start, visible }

// A clue's count, or 0 if there's none.
pub type ClueCount = Int where 0 <= it <= puzzle.max_size
pub data Ends { size: GridSize, start: ClueCount, finish: ClueCount }

pub fn Ends.at(self, end: End) -> ClueCount {
  if end is :start { @start } else { @finish }
}

pub inline fn bit_of(height: Height) -> u16 { u16(1) << (height - 1) }
pub inline fn all_of(size: GridSize) -> u16 { (u16(1) << size) - 1 }

// Says whether either clue sees a tower that comes after these heights.
pub inline fn is_seen(ends: Ends, used: u16, height: Height) -> Bool {
  require height <= ends.size

  below = if ends.start > 0 { bit_of(height) } else { 0 }
  above = if ends.finish > 0 { all_of(ends.size) + 1 - 2 * bit_of(height) } else { 0xffff }
  (used < below) | (used >= above)
}

// Both clues see the tallest tower, which the tally only counts once.
pub fn Ends.last_tally(self) -> Int { @start + @finish - Int(@start > 0 and @finish > 0) }

pub spec fn fits_ends(ends: Ends, towers: [Height]) -> Bool {
  is_ordering(ends.size, towers)
    and (ends.start == 0 or visible(towers, :start) == ends.start)
    and (ends.finish == 0 or visible(towers, :finish) == ends.finish)
}

spec fn has(used: u16, height: Height) -> Bool { used & bit_of(height) != 0 }

// The heights of a line's first cells.
pub spec fn used_by(towers: [Height], cells: Int) -> u16 {
  claim result < 512

  if 0 < cells <= towers.size { used_by(towers, cells - 1) | bit_of(towers[cells - 1]) } else { 0 }
}

// How many of those cells either clue sees.
pub spec fn tally(ends: Ends, towers: [Height], cells: Int) -> Int {
  claim 0 <= result <= max(cells, 0)

  if not 0 < cells <= towers.size or towers[cells - 1] > ends.size { return 0 }
  tally(ends, towers, cells - 1) + Int(is_seen(ends, used_by(towers, cells - 1), towers[cells - 1]))
}

spec fn seen_before(towers: [Height], cells: Int) -> Int {
  if 0 <= cells <= towers.size { seen_from_start(towers[..cells]) } else { 0 }
}

spec fn seen_after(towers: [Height], cells: Int) -> Int {
  if 0 <= cells <= towers.size {
    seen_from_start(towers.reversed()[..towers.size - cells])
  } else {
    0
  }
}

pub proof fn at_a_cell(ends: Ends, towers: [Height], at: Int) {
  require fits_ends(ends, towers), 0 <= at < ends.size
  claim used_by(towers, at + 1) == used_by(towers, at) + bit_of(towers[at])
  claim used_by(towers, at) & bit_of(towers[at]) == 0
  claim used_by(towers, at + 1) <= all_of(ends.size)
  claim if towers[at] == ends.size and ends.start > 0 { tally(ends, towers, at + 1) == ends.start }

  used_heights(ends.size, towers, at)
  one_more(ends.size, used_by(towers, at), towers[at])
  if towers[at] == ends.size {
    tally_so_far(ends, towers, at)
    one_cell(ends.size, towers, at)
    hidden_by_tallest(ends.size, towers, at, ends.size)
  }
}

pub proof fn at_the_finish(ends: Ends, towers: [Height]) {
  require fits_ends(ends, towers)
  claim used_by(towers, ends.size) == all_of(ends.size)
  claim tally(ends, towers, ends.size) == ends.last_tally()

  every_height_appears(ends.size, towers)
  tally_so_far(ends, towers, ends.size)
}

// An ordering fits the clues if its tally is right at the tallest tower and at the finish.
pub proof fn tally_decides(ends: Ends, towers: [Height]) {
  require is_ordering(ends.size, towers)
  require every at in 0..ends.size {
    if towers[at] == ends.size and ends.start > 0 { tally(ends, towers, at) + 1 == ends.start }
  }

  claim if tally(ends, towers, ends.size) == ends.last_tally() { fits_ends(ends, towers) }

  every_height_appears(ends.size, towers)
  tally_so_far(ends, towers, ends.size)
  if ends.start > 0 and towers.find(ends.size) is some(at) {
    used_heights(ends.size, towers, at)
    one_more(ends.size, used_by(towers, at), towers[at])
    tally_so_far(ends, towers, at)
    one_cell(ends.size, towers, at)
    hidden_by_tallest(ends.size, towers, at, ends.size)
  }
}

pub proof fn every_height_appears(size: GridSize, towers: [Height]) {
  require is_ordering(size, towers)
  claim used_by(towers, size) == all_of(size)
  claim every height in 1..=size {
    any at in 0..size { towers[at] == height }
  }

  used_heights(size, towers, size)
  full_set(size, used_by(towers, size))
}

proof fn used_heights(size: GridSize, towers: [Height], cells: Int) {
  require is_ordering(size, towers), 0 <= cells <= size
  claim every height: Height {
    has(used_by(towers, cells), height) == any at in 0..cells { towers[at] == height }
  }

  claim used_by(towers, cells) <= all_of(size) and used_by(towers, cells).count_ones() == cells

  if cells > 0 {
    used_heights(size, towers, cells - 1)
    one_more(size, used_by(towers, cells - 1), towers[cells - 1])
  }
}

proof fn one_more(size: GridSize, used: u16, height: Height) {
  require used <= all_of(size), height <= size, not has(used, height)
  claim used | bit_of(height) == used + bit_of(height) <= all_of(size)
  claim (used | bit_of(height)).count_ones() == used.count_ones() + 1
  claim every other: Height {
    has(used | bit_of(height), other) == (has(used, other) or other == height)
  }

  claim (used < bit_of(height)) == every other in 1..=9 { other < height or not has(used, other) }
  claim (used + 2 * bit_of(height) > all_of(size))
    == every other in 1..=9 { other <= height or other > size or has(used, other) }
}

proof fn full_set(size: GridSize, used: u16) {
  require used <= all_of(size), used.count_ones() == size
  claim used == all_of(size)
  claim every height: Height { has(used, height) == (height <= size) }
}

// What one more cell adds to each clue's count.
proof fn one_cell(size: GridSize, towers: [Height], at: Int) {
  require is_ordering(size, towers), 0 <= at < size
  claim seen_before(towers, at + 1)
    == seen_before(towers, at) + Int(used_by(towers, at) < bit_of(towers[at]))
  claim seen_after(towers, at)
    == seen_after(towers, at + 1) + Int(used_by(towers, at) + 2 * bit_of(towers[at]) > all_of(size))

  used_heights(size, towers, at)
  every_height_appears(size, towers)
  one_more(size, used_by(towers, at), towers[at])
  prove (used_by(towers, at) < bit_of(towers[at]))
    == every other in 0..at { towers[other] < towers[at] }
  prove (used_by(towers, at) + 2 * bit_of(towers[at]) > all_of(size))
    == every other in at + 1..size { towers[other] < towers[at] }
}

proof fn hidden_by_tallest(size: GridSize, towers: [Height], at: Int, cells: Int) {
  require is_ordering(size, towers), 0 <= at < cells <= size, towers[at] == size
  claim seen_before(towers, cells) == seen_before(towers, at + 1)

  if cells > at + 1 { hidden_by_tallest(size, towers, at, cells - 1) }
}

// Until the tallest tower only the start sees any, and after it only the finish does.
proof fn tally_so_far(ends: Ends, towers: [Height], cells: Int) {
  require is_ordering(ends.size, towers), 0 <= cells <= ends.size
  claim has(used_by(towers, cells), ends.size) or seen_after(towers, cells) == seen_after(towers, 0)
  claim tally(ends, towers, cells)
    == (if ends.start > 0 { seen_before(towers, cells) } else { 0 })
      + (if ends.finish > 0 { seen_after(towers, 0) - seen_after(towers, cells) } else { 0 })
      - Int(ends.start > 0 and ends.finish > 0 and has(used_by(towers, cells), ends.size))

  if cells > 0 {
    tally_so_far(ends, towers, cells - 1)
    used_heights(ends.size, towers, cells - 1)
    one_more(ends.size, used_by(towers, cells - 1), towers[cells - 1])
    one_cell(ends.size, towers, cells - 1)
  }
}
