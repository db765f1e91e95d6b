// Puts an explanation into numbered sentences.
import unicode/wrapping
import ./catalog { Catalog }
import ../heights { Heights, LineMarks }
import ./orderings { Orderings }
import ../puzzle { Cell, Clue, Direction, End, Height, Line, Puzzle }
import ../steps { DeadEnd, Deduction, Guess, Step }

const page_width = 80

pub fn narrate(catalog: Catalog, shown: Puzzle, explanation: [Step]) -> Text {
  var text = ""
  for index, step in explanation {
    label = "{index + 1}.".pad_start(4)
    text.add(match step {
      :deduce(deduction) => paragraph(label, describe_deduction(catalog, shown, deduction))
      :guess(guess) => narrate_guess(catalog, shown, label, guess)
    })
  }

  text
}

fn narrate_guess(catalog: Catalog, shown: Puzzle, label: Str, guess: Guess) -> Text {
  cell = cell_name(guess.cell)
  margin = " ".repeat(label.size)
  var text = paragraph(label, ["Guess that {cell} is {guess.height}."])
  for deduction in guess.deductions {
    text.add(paragraph("{margin} -", describe_deduction(catalog, shown, deduction)))
  }

  text.add(paragraph("{margin} -", [describe_dead_end(shown, guess.dead_end)]))
  conclusion = "That's a dead end. Undo the guess, and note that {cell} isn't {guess.height}."
  text + paragraph(margin, [conclusion])
}

// Starts each sentence on a new row, and hangs them all from the label.
fn paragraph(label: Str, sentences: [Text]) -> Text {
  var text = ""
  room = page_width - label.size - 1
  for sentence in sentences {
    rows = wrapping.at_spaces(sentence, F64(room), word => F64(word.size))
    for row in rows.flat_map(words => split_marks(words, room)) {
      text.add(if text.is_empty() { "{label} {row}\n" } else { "{" ".repeat(label.size)} {row}\n" })
    }
  }

  text
}

// Breaks a list of marks between two cells, if it's too long for a row.
fn split_marks(row: Text, room: Int) -> List<Text> {
  if row.size <= room { return [row] }
  bar = row[..room].find_last('|') else panic("{row}")
  [row[..bar + 1], row[bar + 1..]]
}

fn describe_deduction(catalog: Catalog, shown: Puzzle, deduction: Deduction) -> List<Text> {
  [
    "{line_name(deduction.line)} {describe_reason(catalog, shown, deduction)}.",
    "So {describe_removals(deduction)}.",
  ]
}

fn describe_reason(catalog: Catalog, shown: Puzzle, deduction: Deduction) -> Text {
  match deduction.reason {
    :clue(clue) => "shows {describe_clue(clue)}"
    :placed => "already has its {height_list(removed_heights(deduction), "and")}"
    :only_place(height) => "has only one place left for its {height}"
    :orderings(count) => {
      clues = shown.clues_of(deduction.line)
      summary = "{showing(clues)}has {count.with_noun("ordering", "orderings")} left"
      "{summary}: {series(list_orderings(catalog, clues, deduction.before), "and")}"
    }
  }
}

fn describe_dead_end(shown: Puzzle, dead_end: DeadEnd) -> Text {
  subject = "{line_name(dead_end.line)} {showing(shown.clues_of(dead_end.line))}"
  marks = dead_end.marks[..shown.size].map(cell => digits(cell.list())).join("|")
  "{subject}has no ordering that fits its marks: {marks}."
}

// Cells that lose the same heights share a clause.
fn describe_removals(deduction: Deduction) -> Text {
  var clauses = List<Text>(), losers = Map<Text, List<Text>>()
  for at, after in deduction.after {
    removed = deduction.before[at].without(after)
    if removed.is_empty() { continue }
    cell = cell_name(deduction.line.cell(at))
    if after.single() is some(height) {
      clauses.push("{cell} is {height}")
    } else {
      losers.get_or_insert(height_list(removed, "or"), []).push(cell)
    }
  }

  for removed, cells in losers {
    clauses.push(
      "{series(cells, "and")} {if cells.size == 1 { "isn't" } else { "aren't" }} {removed}"
    )
  }

  clauses.join("; ")
}

fn removed_heights(deduction: Deduction) -> Heights {
  var removed = Heights {}
  for at, after in deduction.after { removed = removed.union(deduction.before[at].without(after)) }
  removed
}

fn list_orderings(catalog: Catalog, clues: [Clue], marks: LineMarks) -> List<Text> {
  var fitting = Orderings.all(catalog)
  for clue in clues { fitting.keep_clue(catalog, clue.end, clue.count) }
  fitting.keep_marks(catalog, marks)
  fitting.list(catalog).map(towers => digits(towers))
}

// Returns the start of a sentence about a line, such as "shows 3 from the left, and ".
fn showing(clues: [Clue]) -> Text {
  if clues.is_empty() { return "" }
  "shows {series(clues.map(clue => describe_clue(clue)), "and")}, and "
}

fn describe_clue(clue: Clue) -> Text {
  "{clue.count} from the {side_name(clue.line.direction, clue.end)}"
}

table side_name(direction: Direction, end: End) -> Str {
  :row    | :start  => "left"
  :row    | :finish => "right"
  :column | :start  => "top"
  :column | :finish => "bottom"
}

fn line_name(line: Line) -> Text {
  "{if line.direction is :row { "Row" } else { "Column" }} {line.index + 1}"
}

fn cell_name(cell: Cell) -> Text { "r{cell.row + 1}c{cell.column + 1}" }
fn digits(towers: [Height]) -> Text { towers.map(height => "{height}").join("") }

fn height_list(set: Heights, conjunction: Str) -> Text {
  series(set.list().map(height => "{height}"), conjunction)
}

// Joins words as in "1, 2 or 3".
fn series(words: [Text], conjunction: Str) -> Text {
  if words.size < 2 { return words.join("") }
  "{words[..words.size - 1].join(", ")} {conjunction} {words[words.size - 1]}"
}
