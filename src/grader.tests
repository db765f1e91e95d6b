// Grades a puzzle as src/model.tests does, but quickly enough for the largest sizes. It uses the
// program's types, and calls none of its code. The tests at the end compare it with the model.
import random
import ./difficulty { Difficulty }
import ./model
import ./puzzle { Cell, Clue, End, GridSize, Hint, Line, Puzzle }
import ./setter

// A set of heights, in which bit h is height h.
pub type Choices = Int

// How many orderings a line has, and the heights that each cell has in any of them.
pub data Survey { count: Int, supported: [Choices; 9] }

// A clue is 0 if it's missing. The cells past the size are empty.
pub data Question { size: Int, clues: [Int; 2], cells: [Choices; 9] }

pub fn survey(question: Question) -> Survey {
  var search = Search { question }
  count = search.count(0, 0, 0)
  Survey { count, supported: search.supported }
}

type Search { question: Question, supported: [Choices; 9] = [0; 9], counted: Map<Int, Int> = Map() }

// Counts the ways to go on from some cells, of which so many are seen from each end. A tower is
// seen from the start if every taller one comes later, and from the finish if none does.
fn Search.count(edit self, used: Choices, from_start: Int, from_finish: Int) -> Int {
  (size, clues, at) = (@question.size, @question.clues, used.count_ones())
  if from_start > clues[0] or from_finish > clues[1] { return 0 }
  if at == size {
    return Int(from_start == clues[0] and from_finish == clues[1])
  }

  key = 100 * used + 10 * from_start + from_finish
  if @counted.get(key) is some(known) { return known }
  var total = 0
  for height in 1..=size {
    bit = 1 << height
    if @question.cells[at] & bit == 0 or used & bit != 0 { continue }
    taller_used = (used >> height).count_ones()
    ways = @count(
      used | bit,
      from_start + Int(clues[0] > 0 and taller_used == 0),
      from_finish + Int(clues[1] > 0 and taller_used == size - height),
    )

    if ways > 0 { @supported[at] |= bit }
    total += ways
  }

  @counted[key] = total
  total
}

pub fn blank(size: Int, clues: [Int; 2]) -> Question {
  var cells = [0; 9]
  for at in 0..size { cells[at] = (2 << size) - 2 }
  Question { size, clues, cells }
}

pub fn clue_alone(size: Int, clue: Clue) -> Survey {
  survey(blank(size, if clue.end is :start { [clue.count, 0] } else { [0, clue.count] }))
}

// Keeps the answers for the lines that it has read, since most come up again and again.
pub type Grader { size: Int, answers: Map<Question, Survey> = Map() }

// The rows come before the columns. A line is unread if it has changed since it was looked at.
data Paper { cells: [[Choices; 9]; 9], clues: [[Int; 2]; 18], unread: [Bool; 18] }

pub fn Grader.new(size: Int) -> Grader { Grader { size } }

// Says whether a reader at this level finishes a puzzle, which has one clue at most at each end.
pub fn Grader.finishes(edit self, hints: [Hint], level: Difficulty) -> Bool {
  short = max(@size - 2, 1)
  limit = match level {
    :easy => short
    :medium => short * short
    :hard | :expert => 100
  }

  var paper = @start(hints)
  while @settle(edit paper, limit) {
    if paper.is_full() { return true }
    if level is not :expert or not @rule_out_a_guess(edit paper, limit) { break }
  }

  false
}

// Says whether deductions alone can't finish a puzzle, however many orderings they work through.
pub fn Grader.needs_guesses(edit self, hints: [Hint]) -> Bool {
  var paper = @start(hints)
  not (@settle(edit paper, 1_000_000) and paper.is_full())
}

fn Grader.start(edit self, hints: [Hint]) -> Paper {
  var paper = Paper { cells: [[0; 9]; 9], clues: [[0, 0]; 18], unread: [false; 18] }
  for index in 0..@size {
    paper.cells[index] = blank(@size, [0, 0]).cells
    (paper.unread[index], paper.unread[9 + index]) = (true, true)
  }

  for hint in hints {
    match hint {
      :given(cell, height) => paper.keep(cell.row, cell.column, 1 << height)
      :clue(clue) => {
        line = clue.line.index + if clue.line.direction is :row { 0 } else { 9 }
        var alone = [0, 0]
        (alone[Int(clue.end)], paper.clues[line][Int(clue.end)]) = (clue.count, clue.count)
        for at, choices in @answer(blank(@size, alone)).supported { paper.keep(line, at, choices) }
      }
    }
  }

  paper
}

// Returns false at a dead end.
fn Grader.settle(edit self, edit paper: Paper, limit: Int) -> Bool {
  while paper.unread.find(true) is some(line) {
    paper.unread[line] = false
    var cells = [0; 9]
    for at in 0..@size {
      cells[at] = if line < 9 { paper.cells[line][at] } else { paper.cells[at][line - 9] }
    }

    found = @answer(Question { size: @size, clues: paper.clues[line], cells })
    if found.count == 0 { return false }
    kept = if found.count <= limit { found.supported } else { after_singles(@size, cells) }
    for at in 0..@size { paper.keep(line, at, kept[at]) }
  }

  true
}

fn Grader.rule_out_a_guess(edit self, edit paper: Paper, limit: Int) -> Bool {
  for place in 0..@size * @size {
    (row, column) = (place / @size, place % @size)
    choices = paper.cells[row][column]
    if choices.count_ones() != 2 { continue }
    for guessed in [choices & -choices, choices & (choices - 1)] {
      var tried = copy paper
      tried.keep(row, column, guessed)
      if not @settle(edit tried, limit) {
        paper.keep(row, column, ~guessed)
        return true
      }
    }
  }

  false
}

fn Grader.answer(edit self, question: Question) -> Survey {
  @answers.get_or_insert_by(question, () => survey(question))
}

fn Paper.is_full(self) -> Bool { @cells.all(row => row.all(cell => cell.count_ones() <= 1)) }

fn Paper.keep(edit self, line: Int, at: Int, choices: Choices) {
  (row, column) = if line < 9 { (line, at) } else { (at, line - 9) }
  if @cells[row][column] & ~choices == 0 { return }
  @cells[row][column] &= choices
  (@unread[row], @unread[9 + column]) = (true, true)
}

pub fn after_singles(size: Int, cells: [Choices; 9]) -> [Choices; 9] {
  var kept = copy cells
  for height in 1..=size {
    bit = 1 << height
    (is_placed, has_one_place) = (cells.has(bit), cells.count(cell => cell & bit != 0) == 1)
    for at, cell in cells {
      if is_placed and cell != bit { kept[at] &= ~bit }
      if has_one_place and cell & bit != 0 { kept[at] &= bit }
    }
  }

  kept
}

test "at every size, a survey is of the orderings that the model lists" (
  size: GridSize,
  seed: Int,
) {
  var rng = random.new(seed), question = Question { size, clues: [0, 0], cells: [0; 9] }
  var sample = Puzzle { size, hints: [] }
  line = Line { direction: :row, index: 0 }
  for end in End.all.filter(_ => rng.chance(0.7)) {
    count = rng.between(1, min(size, 4))
    question.clues[Int(end)] = count
    sample.hints.push(:clue(Clue { line, end, count }))
  }

  marks = List.filled_by(size, _ => List.filled_by(size, at => at + 1).filter(_ => rng.chance(0.6)))
  for at, cell in marks { question.cells[at] = cell.sum(height => 1 << height) }
  left = model.remaining(sample, marks, line)
  var supported = [0; 9]
  for towers in left {
    for at, height in towers { supported[at] |= 1 << height }
  }

  expect survey(question) == Survey { count: left.size, supported }
}

// Random hints hardly ever make a hard puzzle, so these start from puzzles of each difficulty. Size
// 6 is the first at which hard's limit leaves any deduction out.
test "the grader finishes the same puzzles as the model, at each level" {
  set_time_limit(120s)
  (size, wanted) = (each(4, 5, 6), each(Difficulty.all))
  seed = if size < 6 { each(1..=4) } else { 2 }
  entry = setter.set_puzzle(size, wanted, seed) else panic("no puzzle")
  var grader = Grader(size)
  hints = entry.puzzle.hints
  for kept in [hints] + hints.map(dropped => hints.filter(hint => hint != dropped)) {
    sample = Puzzle { size, hints: kept }
    expect grader.needs_guesses(kept) == model.needs_guesses(sample)
    for level in Difficulty.all {
      expect grader.finishes(kept, level) == model.finishes(sample, level)
    }
  }
}
