// Grades a puzzle by the hardest step that it needs.
import ./puzzle { GridSize }

// A reader can't be asked to check more orderings than this in one step, at any level.
pub const max_checkable = 100

pub type Difficulty = easy | medium | hard | expert

pub fn Difficulty.allows_guesses(self) -> Bool { self is :expert }

// Returns the most orderings of one line that a reader may have to work through.
pub fn Difficulty.max_orderings(self, size: GridSize) -> Size {
  match self {
    :easy => max(size - 2, 1)
    :medium => max(size - 2, 1).pow(2)
    :hard | :expert => max_checkable
  }
}

pub table Difficulty.easier(self) -> Difficulty? {
  :easy   => none
  :medium => :easy
  :hard   => :medium
  :expert => :hard
}
