// Draws a grid in plain text, with its clues around the edge.
import ./puzzle { Cell, Grid, GridSize, Hint, Puzzle }

// Has a row of text for each side's clues, each row of cells and each rule between them.
type Canvas { size: GridSize, bytes: List<u8> }

pub fn unsolved(shown: Puzzle) -> Text { Canvas(shown).text() }

pub fn solved(shown: Puzzle, solution: Grid) -> Text {
  var canvas = Canvas(shown)
  for row, towers in solution {
    for column, height in towers { canvas.put(:given(Cell { row, column }, height)) }
  }

  canvas.text()
}

fn Canvas.new(shown: Puzzle) -> Canvas {
  size = shown.size
  (margin, rule, cells) =
    (" ".repeat(width(size)), "  +{"---+".repeat(size)}  ", "  |{"   |".repeat(size)}  ")
  var canvas = Canvas { size, bytes: concat([margin, rule, (cells + rule).repeat(size), margin]) }
  for hint in shown.hints { canvas.put(hint) }
  canvas
}

fn width(size: GridSize) -> Size { 4 * size + 5 }

fn Canvas.put(edit self, hint: Hint) {
  (row, column) = hint.place(@size)
  @bytes[2 * row * width(@size) + 4 * column] = '0' + hint.digit()
}

fn Canvas.text(self) -> Text {
  var text = ""
  for row in @bytes.chunks(width(@size)) { text.add("{row.trim_end().utf8_lossy()}\n") }
  text
}
