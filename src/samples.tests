// Inputs that several modules' tests share, and ways to write them so that they can be seen.
import ./heights { Heights, LineMarks }
import ./puzzle { Cell, Clue, End, Hint, Line, Puzzle }

// The sizes that a generated test draws from.
pub type SizeBetween<low, high> = Int where low <= it <= high

pub const top_row = Line { direction: :row, index: 0 }

// Reads marks as a page prints them, such as "12|3|124|4".
pub fn marks_of(text: Str) -> LineMarks {
  var marks = heights.no_marks
  for at, cell in text.split('|').list() {
    for digit in cell.bytes { marks[at] = marks[at].union(Heights.only(Int(digit - '0'))) }
  }

  marks
}

// Reads a picture of a puzzle, which has a dot for each missing clue and empty cell. The hints come
// in the order that the setter gives them, since an explanation depends on that.
pub fn puzzle_of(picture: [Str]) -> Puzzle {
  rows = picture.map(row => row.words().filter(word => word != "|").map(word => word.to_int()))
  size = rows.size - 2
  var hints = List<Hint>()
  for line in puzzle.lines(size) {
    for end in End.all {
      drawn = match (line.direction, end) {
        (:row, :start) => rows[line.index + 1][0]
        (:row, :finish) => rows[line.index + 1][size + 1]
        (:column, :start) => rows[0][line.index]
        (:column, :finish) => rows[size + 1][line.index]
      }

      if drawn is some(count) { hints.push(:clue(Clue { line, end, count })) }
    }
  }

  for row in 0..size {
    for column in 0..size {
      if rows[row + 1][column + 1] is some(height) {
        hints.push(:given(Cell { row, column }, height))
      }
    }
  }

  Puzzle { size, hints }
}
