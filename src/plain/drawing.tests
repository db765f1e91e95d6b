// Draws a grid in plain text, with its clues around the edge.
import ../puzzle { Cell, End, Grid, Height, Line, Puzzle }

pub fn unsolved(shown: Puzzle) -> Text {
  draw(shown, cell => {
    for hint in shown.hints {
      if hint is :given(given, height) and given == cell { return some(height) }
    }

    none
  })
}

pub fn solved(shown: Puzzle, solution: Grid) -> Text {
  draw(shown, cell => solution[cell.row][cell.column])
}

fn draw(shown: Puzzle, tower: fn(Cell) -> Height?) -> Text {
  rule = "  +" + "---+".repeat(shown.size)
  var rows: List<Text> = [column_clues(shown, :start), rule]
  for row in 0..shown.size {
    line = Line { direction: :row, index: row }
    var text = "{clue_digit(shown, line, :start)} |"
    for column in 0..shown.size { text.add(" {digit(tower(line.cell(column)))} |") }
    rows.push("{text} {clue_digit(shown, line, :finish)}")
    rows.push(rule)
  }

  rows.push(column_clues(shown, :finish))
  rows.map(row => "{row.trim_end()}\n").join("")
}

fn column_clues(shown: Puzzle, end: End) -> Text {
  var text = " "
  for index in 0..shown.size {
    text.add("   {clue_digit(shown, Line { direction: :column, index }, end)}")
  }

  text
}

fn clue_digit(shown: Puzzle, line: Line, end: End) -> Text {
  digit(shown.clues_of(line).first_where(clue => clue.end == end)?.count)
}

fn digit(number: Int?) -> Text {
  if number is some(n) { "{n}" } else { " " }
}
