// skyline [--size N] [--difficulty LEVEL] [--seed N]
//
// Sets a tower-height puzzle, and prints it with its solution and an explanation.
import cli
import io
import ./difficulty { Difficulty }
import ./page
import ./puzzle { GridSize }
import ./setter

const fresh_seeds = 1_000_000_000  // These are short enough to copy by hand.

// Sets a tower-height puzzle, and prints it with its solution and an explanation.
data Options {
  size: GridSize = 5,                // towers on each side
  difficulty: Difficulty = :medium,  // only expert needs guesses
  seed: Int?,                        // repeats an earlier puzzle
}

Options is cli.Cli { size as "-n --size", difficulty as "-d --difficulty" }

fn main() -> u8 {
  // The page is for a puzzle of the size and the difficulty that the editor asked for.
  claim before page.render(entry, _) {
    any cli.read<Options>(_, _, _, _, _) returned options {
      entry.puzzle.size == options.size and entry.grade == options.difficulty
    }
  }

  // A run that sets a puzzle and exits with 0 has printed that page, and nothing else.
  claim if result == 0 {
    setter.set_puzzle never called
      or any page.render(_, _) returned rendered { io.printed() == rendered }
  }

  options = cli.read<Options>("skyline") catch e { return cli.report(e) }
  (size, wanted) = (options.size, options.difficulty)
  seed = options.seed else Random.below(fresh_seeds)
  entry = setter.set_puzzle(size, wanted, seed) else return io.report(
    1,
    "skyline: found no {wanted} puzzle of size {size}, so try a larger size",
  )

  text = page.render(entry, seed)
  io.with_stdout(add => add(text)) catch e {
    return io.report(3, "skyline: the output is incomplete: {e}")
  }

  0
}
