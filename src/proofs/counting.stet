// Shows that counting by sets of heights and tallies gives what trying every list of heights would.
part of counting

// The ways to fill the rest of a line, with a next tower that's no taller than `up_to`.
spec fn ways(ends: Ends, marks: LineMarks, cells: Int, used: u16, seen: Int, up_to: Int) -> Int {
  decreases (ends.size - cells, up_to)

  if cells >= ends.size { return Int(seen == ends.last_tally()) }
  if not 1 <= up_to <= ends.size or cells < 0 or not 0 <= seen <= max_size { return 0 }
  now_seen = seen + Int(is_seen(ends, used, up_to))
  ways(ends, marks, cells, used, seen, up_to - 1)
    + if can_be_next(ends, marks[cells], used, seen, up_to) {
      ways(ends, marks, cells + 1, used | bit_of(up_to), now_seen, ends.size)
    } else {
      0
    }
}

spec fn is_right(ends: Ends, marks: LineMarks, known: Known) -> Bool {
  every used in 0..512 {
    every seen in 0..=max_size {
      known[used][seen] == 0
        or known[used][seen]
          == 1 + ways(ends, marks, u16(used).count_ones(), u16(used), seen, ends.size)
    }
  }
}

// Each of these first cells can follow those before it.
spec fn can_start(ends: Ends, marks: LineMarks, towers: [Height], cells: Int) -> Bool {
  if cells <= 0 { return true }
  at = cells - 1
  cells <= min(towers.size, ends.size)
    and towers[at] <= ends.size
    and can_start(ends, marks, towers, at)
    and can_be_next(ends, marks[at], used_by(towers, at), tally(ends, towers, at), towers[at])
}

spec fn has_all(ends: Ends, clues: [Clue]) -> Bool {
  every clue in clues { ends.at(clue.end) == clue.count }
}

proof fn counts_agree(ends: Ends, clues: [Clue], marks: LineMarks, start: [Height], up_to: Int) {
  require are_from(ends, clues), start.size <= ends.size, 0 <= up_to <= ends.size
  decreases (ends.size - start.size, up_to)
  claim starting_with(ends.size, clues, marks, start, up_to)
    == if has_all(ends, clues) and can_start(ends, marks, start, start.size) {
      ways(
        ends,
        marks,
        start.size,
        used_by(start, start.size),
        tally(ends, start, start.size),
        up_to,
      )
    } else {
      0
    }

  if start.size == ends.size {
    same_clues(ends, clues, marks, start)
    whole_line(ends, marks, start)
  } else if up_to > 0 {
    counts_agree(ends, clues, marks, start, up_to - 1)
    counts_agree(ends, clues, marks, start + [up_to], ends.size)
  }
}

proof fn same_clues(ends: Ends, clues: [Clue], marks: LineMarks, towers: [Height]) {
  require are_from(ends, clues)
  claim line_check.remains(ends.size, clues, marks, towers)
    == (has_all(ends, clues) and reach.fits_line(ends, marks, towers))
}

proof fn whole_line(ends: Ends, marks: LineMarks, towers: [Height]) {
  require towers.size == ends.size
  claim reach.fits_line(ends, marks, towers)
    == (can_start(ends, marks, towers, ends.size)
      and tally(ends, towers, ends.size) == ends.last_tally())

  if reach.fits_line(ends, marks, towers) {
    fitting_can_start(ends, marks, towers, ends.size)
    tallies.at_the_finish(ends, towers)
  } else if can_start(ends, marks, towers, ends.size) {
    what_can_start(ends, marks, towers, ends.size)
    tallies.tally_decides(ends, towers)
  }
}

proof fn fitting_can_start(ends: Ends, marks: LineMarks, towers: [Height], cells: Int) {
  require reach.fits_line(ends, marks, towers), 0 <= cells <= ends.size
  claim can_start(ends, marks, towers, cells)

  if cells > 0 {
    fitting_can_start(ends, marks, towers, cells - 1)
    tallies.at_a_cell(ends, towers, cells - 1)
  }
}

proof fn what_can_start(ends: Ends, marks: LineMarks, towers: [Height], cells: Int) {
  require 0 <= cells <= ends.size, towers.size == ends.size, can_start(ends, marks, towers, cells)
  claim every at in 0..cells { used_by(towers, cells) & bit_of(towers[at]) != 0 }
  claim every at in 0..cells {
    towers[at] <= ends.size
      and marks[at].has(towers[at])
      and every other in 0..at { towers[other] != towers[at] }
  }

  claim every at in 0..cells {
    if towers[at] == ends.size and ends.start > 0 { tally(ends, towers, at) + 1 == ends.start }
  }

  if cells > 0 { what_can_start(ends, marks, towers, cells - 1) }
}
