// Plays the paper's reader, who has only the printed page, and checks each sentence by the model.
import ./model { Marks }
import ./puzzle { Cell, Clue, End, Hint, Line, Puzzle }

pub fn check_page(page: Str) {
  rows = page.lines()
  size = numbers(rows[0])[0]
  solution_at = rows.find("Solution") else panic("no solution")
  explanation_at = rows.find("Explanation") else panic("no explanation")
  sample = read_grid(size, rows[5..solution_at])
  solved = read_grid(size, rows[solution_at + 2..explanation_at])
  solution = model.starting_marks(solved)
  expect solved.hints.filter(hint => hint is :clue(_))
    == sample.hints.filter(hint => hint is :clue(_))
  for line in model.all_lines(size) { expect model.remaining(sample, solution, line).size == 1 }

  // No step removes a height that a solution has, so ending on one solution shows that it's alone.
  (marks, has_guessed) = follow(sample, sentences(rows[explanation_at + 5..]))
  expect marks == solution and marks.all(cell => cell.size == 1)
  expect rows[0].contains(if has_guessed { "needs guesses" } else { "needs no guesses" })
  expect rows.all(row => row.size <= 80)
}

fn numbers(text: Str) -> List<Int> {
  text.replace(",", "").split_in(ascii_set(" .:;|rc")).filter_map(word => word.to_int())
}

fn read_grid(size: Int, rows: [Str]) -> Puzzle {
  var hints = List<Hint>()
  for index in 0..size {
    (row, column) = (Line { direction: :row, index }, Line { direction: :column, index })
    (y, x) = (2 + 2 * index, 4 + 4 * index)
    add_clue(edit hints, row, :start, digit_at(rows[y], 0))
    add_clue(edit hints, row, :finish, digit_at(rows[y], 4 + 4 * size))
    add_clue(edit hints, column, :start, digit_at(rows[0], x))
    add_clue(edit hints, column, :finish, digit_at(rows[2 + 2 * size], x))
    for at in 0..size {
      if digit_at(rows[y], 4 + 4 * at) is some(height) {
        hints.push(:given(Cell { row: index, column: at }, height))
      }
    }
  }

  Puzzle { size, hints }
}

fn digit_at(row: Str, at: Int) -> Int? { (try row.get(at)).to_digit(10).map(digit => Int(digit)) }

fn add_clue(edit hints: List<Hint>, line: Line, end: End, printed: Int?) {
  if printed is some(count) { hints.push(:clue(Clue { line, end, count })) }
}

// Returns the sentences without their periods, and leaves out the steps' labels.
fn sentences(rows: [Str]) -> List<Text> {
  words = rows.join(" ").words().filter(word => word != "-")
  "{words.join(" ")} ".split_text(". ")
    .filter(part => part.words().count() > 1)
    .map(part => "{part}")
}

// Returns the marks at the end, and whether there was a guess.
fn follow(sample: Puzzle, script: [Text]) -> (Marks, Bool) {
  var marks = model.starting_marks(sample), if_wrong: Marks? = none, note = ""
  var line = Line { direction: :row, index: 0 }, left = List<List<Int>>()
  for sentence in script {
    if sentence.starts_with("Guess that ") {
      [row, column, height] = numbers(sentence) else panic("{sentence}")
      place = (row - 1) * sample.size + column - 1
      expect if_wrong is none and marks[place].size == 2 and marks[place].has(height)
      var other = copy marks
      other[place].retain(mark => mark != height)
      (if_wrong, note) = (other, "Undo the guess, and note that r{row}c{column} isn't {height}")
      marks[place] = [height]
    } else if sentence == "That's a dead end" {
      expect left.is_empty()
    } else if sentence.starts_with("Undo") {
      expect sentence == note
      marks = if_wrong.take() else panic("there's no guess to undo")
    } else if sentence.strip_prefix("So ") is some(clauses) {
      for clause in clauses.split(';') { cross_out(edit marks, sample.size, line, left, clause) }
    } else {
      direction: puzzle.Direction = if sentence.starts_with("Row ") { :row } else { :column }
      line = Line { direction, index: numbers(sentence)[0] - 1 }
      left = model.remaining(sample, marks, line)
      check_reason(sample, marks, line, left, sentence)
    }
  }

  expect if_wrong is none
  (marks, not note.is_empty())
}

fn check_reason(sample: Puzzle, marks: Marks, line: Line, left: [List<Int>], sentence: Str) {
  cells = List.filled_by(sample.size, at => marks[model.place(sample.size, line, at)])
  words = sentence.replace(",", "").replace(":", "").words().map(word => "{word}")
  sides = if line.direction is :row { ["left", "right"] } else { ["top", "bottom"] }
  for at, word in words {
    if word == "from" {
      end = End.all[sides.find(words[at + 2]) else panic("{sentence}")]
      expect sample.hints.has(:clue(Clue { line, end, count: numbers(words[at - 1])[0] }))
    }
  }

  (_, some(fact)) = sentence.cut_text(" has ") else return
  if fact.starts_with("its ") {
    expect numbers(fact).all(height => cells.has([height]))
  } else if fact.starts_with("only one place") {
    expect cells.count(cell => cell.has(numbers(fact)[0])) == 1
  } else if fact.starts_with("no ordering") {
    expect left.is_empty() and numbers(fact) == cells.map(cell => as_number(cell))
  } else {
    listed = if left.size <= 49 { left.map(towers => as_number(towers)) } else { [] }
    expect numbers(fact) == [left.size] + listed
  }
}

fn as_number(digits: [Int]) -> Int { numbers(digits.map(digit => "{digit}").join(""))[0] }

// Applies a clause such as "r1c2 is 3" or "r1c2 and r1c3 aren't 4 or 5".
fn cross_out(edit marks: Marks, size: Int, line: Line, left: [List<Int>], clause: Str) {
  words = clause.words().list()
  named = words.filter(word => not word.starts_with("r")).flat_map(word => numbers(word))
  for word in words.filter(word => word.starts_with("r")) {
    [row, column] = numbers(word) else panic("{clause}")
    place = (row - 1) * size + column - 1
    at = if line.direction is :row { column - 1 } else { row - 1 }
    expect place == model.place(size, line, at) and named.all(height => marks[place].has(height))
    marks[place].retain(height => named.has(height) == words.has("is"))
    expect left.all(towers => marks[place].has(towers[at]))
  }
}
