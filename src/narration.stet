// Puts an explanation into numbered sentences.
import ./bits
import ./heights { Heights, LineMarks }
import ./puzzle { Cell, Clue, Direction, End, GridSize, Line, Position, Puzzle, max_size }
import ./readings { Clues }
import ./sheet
import ./steps { DeadEnd, Deduction, Guess, Step }
import ./tables { tabulate }

const page_width = 80

// Writes each sentence into one buffer that it reuses, and then wraps it onto the page.
type Narrator {
  page: Text,
  sentence: Text = "",
  indent: Size = 0,  // of the current paragraph's rows
  size: GridSize,
  clues: [Clues; 2 * max_size] = [[0, 0]; 2 * max_size],
}

// Adds the explanation to the end of a page.
pub fn narrate(take page: Text, shown: Puzzle, explanation: [Step]) -> Text {
  var narrator = Narrator { page, size: shown.size }
  for hint in shown.hints {
    if hint is :clue(clue) {
      narrator.clues[sheet.slot_of(clue.line)][Int(clue.end)] = u8(clue.count)
    }
  }

  for index, step in explanation {
    narrator.begin_step(index + 1)
    match step {
      :deduce(deduction) => narrator.tell_deduction(deduction)
      :guess(guess) => narrator.tell_guess(guess)
    }
  }

  take narrator.page
}

fn Narrator.begin_step(edit self, number: Int) {
  start = @page.size
  @add_spaces(Int(number < 10) + Int(number < 100))
  @page.add("{number}. ")
  @indent = @page.size - start
}

fn Narrator.tell_guess(edit self, guess: Guess) {
  margin = @indent
  @sentence.add("Guess that ")
  @add_cell(guess.cell)
  @sentence.add(" is {guess.height}")
  @end_sentence()
  for deduction in guess.deductions {
    @begin_bullet(margin)
    @tell_deduction(deduction)
  }

  @begin_bullet(margin)
  @tell_dead_end(guess.dead_end)
  @indent = margin
  @add_spaces(margin)
  @sentence.add("That's a dead end. Undo the guess, and note that ")
  @add_cell(guess.cell)
  @sentence.add(" isn't {guess.height}")
  @end_sentence()
}

fn Narrator.begin_bullet(edit self, margin: Size) {
  @add_spaces(margin)
  @page.add("- ")
  @indent = margin + 2
}

fn Narrator.tell_deduction(edit self, deduction: Deduction) {
  removed: LineMarks = tabulate(at => deduction.before[at].without(deduction.after[at]))
  @add_line(deduction.line)
  match deduction.reason {
    :clue(clue) => {
      @sentence.add("shows ")
      @add_clue(clue)
    }
    :placed => {
      var placed = Heights {}
      for marks in removed { placed = placed.union(marks) }
      @sentence.add("already has its ")
      @add_heights(placed, " and ")
    }
    :only_place(height) => @sentence.add("has only one place left for its {height}")
    :orderings(count) => @add_orderings(deduction, count)
  }

  @end_sentence()
  @add_spaces(@indent)
  @add_removals(deduction.line, deduction.after, removed)
  @end_sentence()
}

fn Narrator.add_orderings(edit self, deduction: Deduction, count: Size) {
  @add_showing(deduction.line)
  @sentence.add("has {count.with_noun("ordering", "orderings")} left: ")
  clues = @clues[sheet.slot_of(deduction.line)]
  for number, digits in readings.list(@size, clues, heights.to_vector(deduction.before)) {
    @sentence.add_int(digits)
    @add_separator(count - number - 1, " and ")
  }
}

// Cells that lose the same heights share a clause. Bit p of a mask is position p.
fn Narrator.add_removals(edit self, line: Line, after: LineMarks, removed: LineMarks) {
  var solved: u16 = 0, narrowed: u16 = 0, before_clause = "So "[..]
  for at in 0..max_size {
    is_changed = not removed[at].is_empty()
    solved |= u16(Int(is_changed & (after[at].count() == 1))) << at
    narrowed |= u16(Int(is_changed)) << at
  }

  narrowed &= ~solved
  for at in bits.ones(solved) {
    @sentence.add(replace(edit before_clause, "; "))
    @add_cell(line.cell(at))
    @sentence.add(" is ")
    @add_heights(after[at], "")
  }

  while narrowed != 0 {
    lost = removed[narrowed.trailing_zeros()]
    var alike: u16 = 0
    for at in 0..max_size { alike |= u16(Int(removed[at] == lost)) << at }
    @sentence.add(replace(edit before_clause, "; "))
    @add_cells(line, alike & narrowed)
    @sentence.add(if (alike & narrowed).is_power_of_two() { " isn't " } else { " aren't " })
    @add_heights(lost, " or ")
    narrowed &= ~alike
  }
}

fn Narrator.tell_dead_end(edit self, dead_end: DeadEnd) {
  @add_line(dead_end.line)
  @add_showing(dead_end.line)
  @sentence.add("has no ordering that fits its marks: ")
  for at, marks in dead_end.marks[..@size] {
    if at > 0 { @sentence.push('|') }
    marks.for_each(height => @add_digit(height))
  }

  @end_sentence()
}

// Adds the start of a sentence about a line, such as "shows 3 from the left, and ".
fn Narrator.add_showing(edit self, line: Line) {
  [start, finish] = @clues[sheet.slot_of(line)]
  if start == 0 and finish == 0 { return }
  @sentence.add("shows ")
  if start > 0 { @add_clue(Clue { line, end: :start, count: start }) }
  if start > 0 and finish > 0 { @sentence.add(" and ") }
  if finish > 0 { @add_clue(Clue { line, end: :finish, count: finish }) }
  @sentence.add(", and ")
}

fn Narrator.add_clue(edit self, clue: Clue) {
  @sentence.add("{clue.count} from the {side_name(clue.line.direction, clue.end)}")
}

table side_name(direction: Direction, end: End) -> Str {
  :row    | :start  => "left"
  :row    | :finish => "right"
  :column | :start  => "top"
  :column | :finish => "bottom"
}

fn Narrator.add_line(edit self, line: Line) {
  @sentence.add("{if line.direction is :row { "Row" } else { "Column" }} {line.index + 1} ")
}

inline fn Narrator.add_cell(edit self, cell: Cell) {
  @sentence.push('r')
  @add_digit(cell.row + 1)
  @sentence.push('c')
  @add_digit(cell.column + 1)
}

fn Narrator.add_cells(edit self, line: Line, positions: u16) {
  for at in bits.ones(positions) {
    @add_cell(line.cell(at))
    @add_separator((positions >> at).count_ones() - 1, " and ")
  }
}

inline fn Narrator.add_heights(edit self, set: Heights, conjunction: Str) {
  set.for_each(height => {
    @add_digit(height)
    @add_separator((set.bits >> height).count_ones() - 1, conjunction)
  })
}

// Follows an item of a series such as "1, 2 or 3".
inline fn Narrator.add_separator(edit self, items_left: Int, conjunction: Str) {
  if items_left > 1 { @sentence.add(", ") } else if items_left == 1 { @sentence.add(conjunction) }
}

inline fn Narrator.add_digit(edit self, digit: Int) { @sentence.push('0' + u8(digit)) }

fn Narrator.add_spaces(edit self, count: Size) {
  for _ in 0..count { @page.push(' ') }
}

// Fills each row with as many words as fit. The first row's margin is already on the page.
fn Narrator.end_sentence(edit self) {
  @sentence.add(".\n")
  room = page_width - @indent
  var start = 0
  while @sentence.size - 1 - start > room {
    end = start + row_length(@sentence.bytes[start..], room)
    @page.add(@sentence[start..end])
    @page.push('\n')
    @add_spaces(@indent)
    start = if @sentence[end] == ' ' { end + 1 } else { end }
  }

  @page.add(@sentence[start..])
  @sentence.clear()
}

// Only a dead end's marks can be too long a word for a row, and they break between two cells.
fn row_length(rest: [u8], room: Int) -> Int {
  if rest[..room + 1].find_last(' ') is some(space) { return space }
  1 + (rest[..room].find_last('|') else panic("any other word fits in a row"))
}
