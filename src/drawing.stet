// Draws a grid in plain text, with its clues around the edge.
import ./puzzle { Cell, Clue, Grid, GridSize, Puzzle }

// Has a row of text for each side's clues, each row of cells and each rule between them.
type Canvas { size: GridSize, bytes: List<u8> }

pub fn unsolved(shown: Puzzle) -> Text { Canvas(shown).text() }

pub fn solved(shown: Puzzle, solution: Grid) -> Text {
  var canvas = Canvas(shown)
  for row, towers in solution {
    for column, height in towers { canvas.put_tower(Cell { row, column }, height) }
  }

  canvas.text()
}

fn Canvas.new(shown: Puzzle) -> Canvas {
  size = shown.size
  (margin, rule, cells) =
    (" ".repeat(width(size)), "  +{"---+".repeat(size)}  ", "  |{"   |".repeat(size)}  ")
  var canvas = Canvas { size, bytes: concat([margin, rule, (cells + rule).repeat(size), margin]) }
  for hint in shown.hints {
    match hint {
      :clue(clue) => canvas.put_clue(clue)
      :given(cell, height) => canvas.put_tower(cell, height)
    }
  }

  canvas
}

fn width(size: GridSize) -> Size { 4 * size + 5 }

fn Canvas.put_clue(edit self, clue: Clue) {
  (along, edge) = (clue.line.index + 1, if clue.end is :start { 0 } else { @size + 1 })
  if clue.line.direction is :row {
    @put(along, edge, clue.count)
  } else {
    @put(edge, along, clue.count)
  }
}

fn Canvas.put_tower(edit self, cell: Cell, height: Int) {
  @put(cell.row + 1, cell.column + 1, height)
}

// The clues' rows and columns are 0 and size + 1.
fn Canvas.put(edit self, row: Int, column: Int, digit: Int) {
  @bytes[2 * row * width(@size) + 4 * column] = '0' + u8(digit)
}

fn Canvas.text(self) -> Text {
  var text = ""
  for row in @bytes.chunks(width(@size)) { text.add("{row.trim_end().utf8_lossy()}\n") }
  text
}
