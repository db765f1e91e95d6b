// Plays the paper's reader, who has only the printed page, and checks each sentence by the model.
import ./grader { Choices, Grader, Question }
import ./model { Marks }
import ./puzzle { Cell, Clue, End, Hint, Line, Puzzle }

const max_orderings = 100  // A reader won't work through any more.

pub fn check_page(page: Str) {
  rows = page.lines()
  size = numbers(rows[0])[0]
  solution_at = rows.find("Solution") else panic("no solution")
  explanation_at = rows.find("Explanation") else panic("no explanation")
  sample = read_grid(size, rows[5..solution_at])
  solved = read_grid(size, rows[solution_at + 2..explanation_at])
  solution = model.starting_marks(solved)
  expect solved.hints.filter(hint => hint is :clue(_))
    == sample.hints.filter(hint => hint is :clue(_))
  for line in model.all_lines(size) { expect model.remaining(sample, solution, line).size == 1 }

  // No step removes a height that a solution has, so ending on one solution shows that it's alone.
  script = sentences(rows[explanation_at + 5..])
  marks = follow(sample, script)
  expect marks == solution and marks.all(cell => cell.size == 1)
  expect rows[0].starts_with("Skyline {size} by {size}, {grade_of(size, script)} (seed ")
  var judge = Grader(size)
  expect rows[0].contains("needs guesses") == judge.needs_guesses(sample.hints)
  expect rows.all(row => row.size <= 80 and row.bytes.all(byte => byte is ' '..='~'))
}

// Goes by the sentences alone, and the table in README.md.
fn grade_of(size: Int, script: [Text]) -> Str {
  if script.any(sentence => sentence.starts_with("Guess")) { return "expert, needs guesses" }
  counts = script
    .filter(sentence => sentence.contains(" ordering"))
    .map(sentence => numbers(sentence.cut_text(" has ").1 else panic("{sentence}"))[0])
  short = max(size - 2, 1)
  if counts.all(count => count <= short) { return "easy, needs no guesses" }
  if counts.all(count => count <= short * short) { return "medium, needs no guesses" }
  "hard, needs no guesses"
}

fn numbers(text: Str) -> List<Int> {
  text.replace(",", "").split_in(ascii_set(" .:;|rc")).filter_map(word => word.to_int())
}

fn read_grid(size: Int, rows: [Str]) -> Puzzle {
  var hints = List<Hint>()
  for index in 0..size {
    (row, column) = (Line { direction: :row, index }, Line { direction: :column, index })
    (y, x) = (2 + 2 * index, 4 + 4 * index)
    add_clue(edit hints, row, :start, digit_at(rows[y], 0))
    add_clue(edit hints, row, :finish, digit_at(rows[y], 4 + 4 * size))
    add_clue(edit hints, column, :start, digit_at(rows[0], x))
    add_clue(edit hints, column, :finish, digit_at(rows[2 + 2 * size], x))
    for at in 0..size {
      if digit_at(rows[y], 4 + 4 * at) is some(height) {
        hints.push(:given(Cell { row: index, column: at }, height))
      }
    }
  }

  Puzzle { size, hints }
}

fn digit_at(row: Str, at: Int) -> Int? { (try row.get(at)).to_digit(10).map(digit => Int(digit)) }

fn add_clue(edit hints: List<Hint>, line: Line, end: End, printed: Int?) {
  if printed is some(count) { hints.push(:clue(Clue { line, end, count })) }
}

// Returns the sentences without their periods, and leaves out the steps' labels.
fn sentences(rows: [Str]) -> List<Text> {
  words = rows.join(" ").words().filter(word => word != "-")
  "{words.join(" ")} ".split_text(". ")
    .filter(part => part.words().count() > 1)
    .map(part => "{part}")
}

// Returns the marks at the end.
fn follow(sample: Puzzle, script: [Text]) -> Marks {
  var marks = model.starting_marks(sample), if_wrong: Marks? = none, note = ""
  var line = Line { direction: :row, index: 0 }, spared: [Choices; 9] = [0; 9]
  for number, sentence in script {
    if sentence.starts_with("Guess that ") {
      [row, column, height] = numbers(sentence) else panic("{sentence}")
      place = (row - 1) * sample.size + column - 1
      expect if_wrong is none and marks[place].size == 2 and marks[place].has(height)
      expect model.all_lines(sample.size).all(other => has_no_step(sample, marks, other))
      var other = copy marks
      other[place].retain(mark => mark != height)
      (if_wrong, note) = (other, "Undo the guess, and note that r{row}c{column} isn't {height}")
      marks[place] = [height]
    } else if sentence == "That's a dead end" {
      expect script[number - 1].contains(" has no ordering ")
    } else if sentence.starts_with("Undo") {
      expect sentence == note and script[number - 1] == "That's a dead end"
      marks = if_wrong.take() else panic("there's no guess to undo")
    } else if sentence.strip_prefix("So ") is some(clauses) {
      expect script[number - 1].starts_with("Row ") or script[number - 1].starts_with("Column ")
      for clause in clauses.split(';') { cross_out(edit marks, sample.size, line, spared, clause) }
    } else {
      direction: puzzle.Direction = if sentence.starts_with("Row ") { :row } else { :column }
      line = Line { direction, index: numbers(sentence)[0] - 1 }
      spared = check_reason(sample, marks, line, sentence)
    }
  }

  expect if_wrong is none
  marks
}

fn clues_of(sample: Puzzle, line: Line) -> List<Clue> {
  sample.hints.filter_map(hint => if hint is :clue(clue) and clue.line == line {
    some(clue)
  } else {
    none
  })
}

fn question_about(sample: Puzzle, marks: Marks, line: Line) -> Question {
  var question = Question { size: sample.size, clues: [0, 0], cells: [0; 9] }
  for clue in clues_of(sample, line) { question.clues[Int(clue.end)] = clue.count }
  for at in 0..sample.size {
    question.cells[at] = as_choices(marks[model.place(sample.size, line, at)])
  }

  question
}

// Says whether no deduction within the limit would cross anything out in this line.
fn has_no_step(sample: Puzzle, marks: Marks, line: Line) -> Bool {
  question = question_about(sample, marks, line)
  left = grader.survey(question)
  grader.after_singles(sample.size, question.cells) == question.cells
    and (left.count > max_orderings or left.supported == question.cells)
}

// Returns the heights that each cell has to keep: those that the sentence's reason doesn't rule out
// by itself, and those that a remaining ordering supports.
fn check_reason(sample: Puzzle, marks: Marks, line: Line, sentence: Str) -> [Choices; 9] {
  (clues, question) = (clues_of(sample, line), question_about(sample, marks, line))
  cells = List.filled_by(sample.size, at => marks[model.place(sample.size, line, at)])
  left = grader.survey(question)

  quoted = quoted_clues(line, sentence)
  expect quoted.all(clue => clues.has(clue))
  var spared = match sentence.cut_text(" has ").1 {
    none => {
      [clue] = quoted else panic("{sentence}")
      grader.clue_alone(sample.size, clue).supported
    }
    some(fact) if fact.starts_with("its ") => after_placed(question, numbers(fact))
    some(fact) if fact.starts_with("only one place") => after_only_place(question, numbers(fact)[0])
    some(fact) if fact.starts_with("no ordering") => {
      expect quoted == clues and left.count == 0
      expect numbers(fact) == cells.map(cell => as_number(cell))
      question.cells
    }
    some(fact) => {
      expect quoted == clues and left.count <= max_orderings
      listed = model.remaining(sample, marks, line).map(towers => as_number(towers))
      expect numbers(fact) == [left.count] + listed
      left.supported
    }
  }

  for at, choices in left.supported { spared[at] |= choices }
  spared
}

fn quoted_clues(line: Line, sentence: Str) -> List<Clue> {
  words = sentence.replace(",", "").replace(":", "").words().map(word => "{word}")
  sides = if line.direction is :row { ["left", "right"] } else { ["top", "bottom"] }
  var clues = List<Clue>()
  for at, word in words {
    if word == "from" {
      end = End.all[sides.find(words[at + 2]) else panic("{sentence}")]
      clues.push(Clue { line, end, count: numbers(words[at - 1])[0] })
    }
  }

  clues
}

fn after_placed(question: Question, placed: [Int]) -> [Choices; 9] {
  var spared = copy question.cells
  for height in placed {
    expect question.cells.has(1 << height)
    for edit cell in spared {
      if cell != 1 << height { cell &= ~(1 << height) }
    }
  }

  spared
}

fn after_only_place(question: Question, height: Int) -> [Choices; 9] {
  expect question.cells.count(cell => cell & (1 << height) != 0) == 1
  var spared = copy question.cells
  for edit cell in spared {
    if cell & (1 << height) != 0 { cell = 1 << height }
  }

  spared
}

fn as_choices(heights: [Int]) -> Choices { heights.sum(height => 1 << height) }

fn as_number(digits: [Int]) -> Int { numbers(digits.map(digit => "{digit}").join(""))[0] }

// Applies a clause such as "r1c2 is 3" or "r1c2 and r1c3 aren't 4 or 5".
fn cross_out(edit marks: Marks, size: Int, line: Line, spared: [Choices; 9], clause: Str) {
  words = clause.words().list()
  named = words.filter(word => not word.starts_with("r")).flat_map(word => numbers(word))
  for word in words.filter(word => word.starts_with("r")) {
    [row, column] = numbers(word) else panic("{clause}")
    place = (row - 1) * size + column - 1
    at = if line.direction is :row { column - 1 } else { row - 1 }
    expect place == model.place(size, line, at) and named.all(height => marks[place].has(height))
    before = as_choices(marks[place])
    marks[place].retain(height => named.has(height) == words.has("is"))
    expect before & spared[at] & ~as_choices(marks[place]) == 0
  }
}
