// Puts an explanation into numbered sentences.
import unicode/wrapping
import ./difficulty { Difficulty }
import ./heights { Heights, LineMarks }
import ./puzzle { Cell, Clue, Direction, End, GridSize, Height, Line, Puzzle }
import ./readings { Clues }
import ./steps { DeadEnd, Deduction, Guess, Step }

const page_width = 80

// A step lists its orderings if there are this few, so an easy or a medium puzzle's always do.
const max_listed = Difficulty.medium.max_orderings(puzzle.max_size) else panic("medium has a limit")

pub fn narrate(shown: Puzzle, explanation: [Step]) -> Text {
  var text = ""
  for index, step in explanation {
    label = "{index + 1}.".pad_start(4)
    text.add(match step {
      :deduce(deduction) => paragraph(label, describe_deduction(shown, deduction))
      :guess(guess) => narrate_guess(shown, label, guess)
    })
  }

  text
}

fn narrate_guess(shown: Puzzle, label: Str, guess: Guess) -> Text {
  cell = cell_name(guess.cell)
  margin = " ".repeat(label.size)
  var text = paragraph(label, ["Guess that {cell} is {guess.height}."])
  for deduction in guess.deductions {
    text.add(paragraph("{margin} -", describe_deduction(shown, deduction)))
  }

  text.add(paragraph("{margin} -", [describe_dead_end(shown, guess.dead_end)]))
  conclusion = "That's a dead end. Undo the guess, and note that {cell} isn't {guess.height}."
  text + paragraph(margin, [conclusion])
}

// Starts each sentence on a new row, and hangs them all from the label.
fn paragraph(label: Str, sentences: [Text]) -> Text {
  var text = ""
  room = F64(page_width - label.size - 1)
  for sentence in sentences {
    for row in wrapping.at_spaces(sentence, room, word => F64(word.size)) {
      text.add(if text.is_empty() { "{label} {row}\n" } else { "{" ".repeat(label.size)} {row}\n" })
    }
  }

  text
}

fn describe_deduction(shown: Puzzle, deduction: Deduction) -> List<Text> {
  [
    "{line_name(deduction.line)} {describe_reason(shown, deduction)}.",
    "So {describe_removals(deduction)}.",
  ]
}

fn describe_reason(shown: Puzzle, deduction: Deduction) -> Text {
  match deduction.reason {
    :clue(clue) => "shows {describe_clue(clue)}"
    :placed => "already has its {height_list(removed_heights(deduction), "and")}"
    :only_place(height) => "has only one place left for its {height}"
    :orderings(count) => {
      clues = shown.clues_of(deduction.line)
      summary = "{showing(clues)}has {count.with_noun("ordering", "orderings")} left"
      if count > max_listed { return summary }
      "{summary}: {series(list_orderings(shown.size, clues, deduction.before), "and")}"
    }
  }
}

fn describe_dead_end(shown: Puzzle, dead_end: DeadEnd) -> Text {
  subject = "{line_name(dead_end.line)} {showing(shown.clues_of(dead_end.line))}"
  marks = dead_end.marks[..shown.size].map(cell => digits(cell.list())).join("|")
  "{subject}has no ordering that fits its marks: {marks}."
}

// Cells that lose the same heights share a clause.
fn describe_removals(deduction: Deduction) -> Text {
  var clauses = List<Text>(), losers = Map<Text, List<Text>>()
  for at, after in deduction.after {
    removed = deduction.before[at].without(after)
    if removed.is_empty() { continue }
    cell = cell_name(deduction.line.cell(at))
    if after.single() is some(height) {
      clauses.push("{cell} is {height}")
    } else {
      losers.get_or_insert(height_list(removed, "or"), []).push(cell)
    }
  }

  for removed, cells in losers {
    clauses.push(
      "{series(cells, "and")} {if cells.size == 1 { "isn't" } else { "aren't" }} {removed}"
    )
  }

  clauses.join("; ")
}

fn removed_heights(deduction: Deduction) -> Heights {
  var removed = Heights {}
  for at, after in deduction.after { removed = removed.union(deduction.before[at].without(after)) }
  removed
}

fn list_orderings(size: GridSize, clues: [Clue], marks: LineMarks) -> List<Text> {
  var counts: Clues = [0, 0]
  for clue in clues { counts[Int(clue.end)] = u8(clue.count) }
  readings.list(size, counts, heights.to_bits(marks)).map(towers => towers.hex(size))
}

// Returns the start of a sentence about a line, such as "shows 3 from the left, and ".
fn showing(clues: [Clue]) -> Text {
  if clues.is_empty() { return "" }
  "shows {series(clues.map(clue => describe_clue(clue)), "and")}, and "
}

fn describe_clue(clue: Clue) -> Text {
  "{clue.count} from the {side_name(clue.line.direction, clue.end)}"
}

table side_name(direction: Direction, end: End) -> Str {
  :row    | :start  => "left"
  :row    | :finish => "right"
  :column | :start  => "top"
  :column | :finish => "bottom"
}

fn line_name(line: Line) -> Text {
  "{if line.direction is :row { "Row" } else { "Column" }} {line.index + 1}"
}

fn cell_name(cell: Cell) -> Text { "r{cell.row + 1}c{cell.column + 1}" }
fn digits(towers: [Height]) -> Text { towers.map(height => "{height}").join("") }

fn height_list(set: Heights, conjunction: Str) -> Text {
  series(set.list().map(height => "{height}"), conjunction)
}

// Joins words as in "1, 2 or 3".
fn series(words: [Text], conjunction: Str) -> Text {
  if words.size < 2 { return words.join("") }
  "{words[..words.size - 1].join(", ")} {conjunction} {words[words.size - 1]}"
}
