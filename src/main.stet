// skyline [--size N] [--difficulty LEVEL] [--seed N]
//
// Sets a tower-height puzzle, and prints it with its solution and an explanation.
import cli
import io
import ./difficulty { Difficulty }
import ./page
import ./puzzle { GridSize }
import ./setter

const fresh_seeds = 1_000_000_000  // These are short enough to copy by hand.

// Sets a tower-height puzzle, and prints it with its solution and an explanation.
data Options {
  size: GridSize = 5,                // towers on each side
  difficulty: Difficulty = :medium,  // only expert needs guesses
  seed: Int?,                        // repeats an earlier puzzle
}

Options is cli.Cli { size as "-n --size", difficulty as "-d --difficulty" }

fn main() -> u8 {
  options = cli.read<Options>("skyline") catch e { return cli.report(e) }
  (size, wanted) = (options.size, options.difficulty)
  seed = options.seed else Random.below(fresh_seeds)
  entry = setter.set_puzzle(size, wanted, seed) else return io.report(
    1,
    "skyline: found no {wanted} puzzle of size {size}, so try a larger size",
  )

  io.with_stdout(add => add(page.render(entry, wanted, seed))) catch e {
    return io.report(3, "skyline: the output is incomplete: {e}")
  }

  0
}
