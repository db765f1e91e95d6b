// Finds out how far a reader gets with some hints, as fast as it can and without recording steps.
//
// A deduction that's open to a reader stays open until it's made, so their order doesn't matter. A
// solver takes the rows that have changed, then the columns, and so on until nothing changes.
import ./heights { Heights }
import ./memo { Memo }
import ./puzzle { Cell, Hint }

pub trait Solver: Copy + Owned {
  type LineForm: Plain  // how it holds one line's marks, as a PackedLine or a LineVector

  // Returns a memo that suits this solver and its copies, for a reader who works through at most
  // so many orderings of a line, or through any number.
  new_memo(self, max_orderings: Size?, for_guesses: Bool) -> Memo<Self.LineForm>

  // A clue also removes what it rules out by itself, however many orderings its line has.
  add(edit self, hint: Hint)

  // Makes deductions until nothing changes, and returns false if they reach a dead end.
  settle(edit self, edit memo: Memo<Self.LineForm>) -> Bool

  // Rules out wrong guesses until none of them reaches a dead end. A guess is only made in a cell
  // that has two heights left. The marks have to be settled, and to fit those of `solved`.
  rule_out_wrong_guesses(edit self, edit memo: Memo<Self.LineForm>, solved: Self)

  is_full(self) -> Bool
  marks(self, cell: Cell) -> Heights
}
