// Checks that a deduction's reason is true, and is enough by itself for all that it crosses out.
import ./counting
import ./heights { Heights, LineMarks }
import ./line_check { fits, spares }
import ./puzzle { Clue, GridSize, Height, Position, Puzzle, is_ordering, visible }
import ./steps { Deduction }
import ./tallies

pub spec fn justifies(shown: Puzzle, deduction: Deduction) -> Bool {
  (size, before, after) = (shown.size, deduction.before, deduction.after)
  match deduction.reason {
    :clue(clue) => clue.line == deduction.line
      and shown.hints.has(:clue(clue))
      and follows_from_clue(size, clue, before, after)
    :placed => removes_only_placed(size, before, after)
    :only_place(height) => fills_only_place(size, height, before, after)
    :orderings(count) => count == counting.remaining(size, shown.clues_of(deduction.line), before)
      and spares(size, shown.clues_of(deduction.line), before, after)
  }
}

spec fn is_removed(before: LineMarks, after: LineMarks, at: Position, height: Height) -> Bool {
  before[at].has(height) and not after[at].has(height)
}

// No ordering that shows this count has a height that goes, whether or not it fits the marks.
spec fn follows_from_clue(size: GridSize, clue: Clue, before: LineMarks, after: LineMarks) -> Bool {
  every towers: List<Height> {
    if is_ordering(size, towers) and visible(towers, clue.end) == clue.count {
      every at in 0..size { not is_removed(before, after, at, towers[at]) }
    }
  }
}

// Each height that goes is the only mark of another cell.
spec fn removes_only_placed(size: GridSize, before: LineMarks, after: LineMarks) -> Bool {
  every at in 0..size {
    every height: Height {
      if is_removed(before, after, at, height) {
        any home in 0..size { home != at and before[home] == Heights.only(height) }
      }
    }
  }
}

// Just one cell has the height. That's all that it's left with, and no other cell changes.
spec fn fills_only_place(
  size: GridSize,
  height: Height,
  before: LineMarks,
  after: LineMarks,
) -> Bool {
  any home in 0..size {
    before[home].has(height) and after[home] == Heights.only(height) and every at in 0..size {
      at == home or (not before[at].has(height) and after[at] == before[at])
    }
  }
}

pub fn holds(shown: Puzzle, deduction: Deduction) -> Bool {
  claim if result { justifies(shown, deduction) }
  claim if result {
    spares(shown.size, shown.clues_of(deduction.line), deduction.before, deduction.after)
  }

  (size, before, after) = (shown.size, deduction.before, deduction.after)
  match deduction.reason {
    :clue(clue) => clue.line == deduction.line
      and shown.hints.has(:clue(clue))
      and clue_is_enough(size, clue, before, after)
    :placed => are_placed(size, before, after)
    :only_place(height) => has_one_place(size, height, before, after)
    :orderings(count) => {
      clues = shown.clues_of(deduction.line)
      count == counting.count(size, clues, before)
        and line_check.keeps_orderings(size, clues, before, after)
    }
  }
}

fn clue_is_enough(size: GridSize, clue: Clue, before: LineMarks, after: LineMarks) -> Bool {
  claim if result { follows_from_clue(size, clue, before, after) }

  blank = heights.blank_line(size)
  var kept = copy blank
  for at in 0..size { kept[at] = blank[at].without(before[at].without(after[at])) }
  line_check.keeps_orderings(size, [clue], blank, kept)
}

fn are_placed(size: GridSize, before: LineMarks, after: LineMarks) -> Bool {
  claim if result { removes_only_placed(size, before, after) }
  claim if result { spares(size, [], before, after) }

  for at in 0..size {
    removed = before[at].without(after[at])
    if not removed.is_empty() and not removed.without(placed_besides(size, before, at)).is_empty() {
      return false
    }
  }

  true
}

fn placed_besides(size: GridSize, marks: LineMarks, at: Position) -> Heights {
  claim every height: Height {
    if result.has(height) {
      any home in 0..size { home != at and marks[home] == Heights.only(height) }
    }
  }

  var placed = Heights {}
  for home in 0..size {
    if home != at and marks[home].count() == 1 { placed = placed.union(marks[home]) }
  }

  placed
}

fn has_one_place(size: GridSize, height: Height, before: LineMarks, after: LineMarks) -> Bool {
  claim if result { fills_only_place(size, height, before, after) }
  claim if result { spares(size, [], before, after) }

  home = before[..size].find_where(marks => marks.has(height)) else return false
  for at in 0..size {
    if at != home and (before[at].has(height) or after[at] != before[at]) { return false }
  }

  prove every towers: List<Height> {
    if is_ordering(size, towers) and fits(before, towers) and height <= size {
      towers[home] == height
    }
  } by {
    if is_ordering(size, towers) { tallies.every_height_appears(size, towers) }
  }

  height <= size and after[home] == Heights.only(height)
}
