// The steps that an explanation is made of.
import ./heights { LineMarks }
import ./puzzle { Cell, Clue, Height, Line }

pub type Reason =
  | clue(Clue)          // what this clue says by itself, whatever else is known
  | placed              // a height that's placed can't be anywhere else in the line
  | only_place(Height)  // only one cell of the line can still take this height
  | orderings(Size)     // what holds in all the orderings that remain, of which there are this many

// Removes heights from the cells of one line.
pub data Deduction { line: Line, reason: Reason, before: LineMarks, after: LineMarks }

// A line whose marks and clues leave it no ordering.
pub data DeadEnd { line: Line, marks: LineMarks }

// Supposes that a cell has a height, and follows that to a dead end, which rules the height out.
pub data Guess { cell: Cell, height: Height, deductions: List<Deduction>, dead_end: DeadEnd }

pub type Step = deduce(Deduction) | guess(Guess)

// Says whether the step counts no more orderings than this, and neither does any step inside it.
pub spec fn Step.rests_on_at_most(self, limit: Int) -> Bool {
  match self {
    :deduce(deduction) => deduction.orderings_counted() <= limit
    :guess(guess) => every deduction in guess.deductions { deduction.orderings_counted() <= limit }
  }
}

spec fn Deduction.orderings_counted(self) -> Int {
  if @reason is :orderings(count) { count } else { 0 }
}
