// Grades a puzzle by the hardest step that it needs.
import ./puzzle { GridSize }
import ./steps { Step }

pub type Difficulty = easy | medium | hard | expert

pub fn Difficulty.allows_guesses(self) -> Bool { self is :expert }

// Returns the most orderings of one line that a reader may have to work through.
pub fn Difficulty.max_orderings(self, size: GridSize) -> Size {
  match self {
    :easy => max(size - 2, 1)
    :medium => max(size - 2, 1).pow(2)
    :hard | :expert => Size.largest()
  }
}

pub fn grade(size: GridSize, explanation: [Step]) -> Difficulty {
  var longest = 0
  for step in explanation {
    :deduce(deduction) = step else return :expert
    if deduction.reason is :orderings(count) { longest = max(longest, count) }
  }

  if longest <= Difficulty.easy.max_orderings(size) { return :easy }
  if longest <= Difficulty.medium.max_orderings(size) { :medium } else { :hard }
}
