// skyline: sets tower-height puzzles.
import ./puzzle

fn main() {
  Console.print("skyline sets puzzles of up to {puzzle.max_size} towers a side")
}
