// skyline [--size N] [--difficulty LEVEL] [--seed N]
// skyline --plan FILE [--from DATE] [--to DATE] [--answers]
//
// Sets a tower-height puzzle, and prints it with its solution and an explanation. With a plan, it
// sets a run of dated issues.
import cli
import io
import ./difficulty { Difficulty }
import ./issues { Range }
import ./page
import ./plan { IssueDate }
import ./puzzle { GridSize }
import ./series
import ./setter

const fresh_seeds = 1_000_000_000  // These are short enough to copy by hand.

// Sets a tower-height puzzle, and prints it with its solution and an explanation.
data Options {
  size: GridSize?,          // towers on each side, 5 by default
  difficulty: Difficulty?,  // medium by default, and only expert needs guesses
  seed: Int?,               // repeats an earlier puzzle
  plan: cli.File?,          // sets a run of issues, from lines such as 2027-01-11 4 easy
  from: IssueDate?,         // prints no issue before this date
  to: IssueDate?,           // prints no issue after this date
  answers: Bool,            // prints each issue's own solution and explanation
}
  where plan is none or (size is none and difficulty is none and seed is none),
    "--plan can't be used with --size, --difficulty or --seed",
    plan is not none or (from is none and to is none and not answers),
    "--from, --to and --answers need --plan"

Options is cli.Cli {
  size as "-n --size", difficulty as "-d --difficulty", from as "--from DATE", to as "--to DATE"
}

fn main() -> u8 {
  // A single page is for a puzzle of the size and the difficulty that the editor asked for.
  claim before page.render(entry, _) {
    any cli.read<Options>(_, _, _, _, _) returned options {
      options.plan is not none
        or (entry.puzzle.size == (options.size else 5)
          and entry.grade == (options.difficulty else :medium))
    }
  }

  // A run that sets a single puzzle and exits with 0 has printed that page, and nothing else.
  claim if result == 0 {
    setter.set_puzzle never called
      or any cli.read<Options>(_, _, _, _, _) returned options { options.plan is not none }
      or any page.render(_, _) returned rendered { io.printed() == rendered }
  }

  // All output goes through `write_output`, and a run whose output is lost ends with its exit code.
  claim never uses Stdout except [write_output, cli.read, cli.report]
  claim Console.print never called and Console.line never called
  claim if io.with_stdout failed { result == 3 or result == 141 }

  options = cli.read<Options>("skyline", prints_help: false) catch e {
    return if e.reason is :help { print_help(e) } else { cli.report(e) }
  }

  if options.plan is some(file) {
    return print_plan(file.path(), Range { from: options.from, to: options.to }, options.answers)
  }

  (size, wanted) = (options.size else 5, options.difficulty else :medium)
  seed = options.seed else Random.below(fresh_seeds)
  entry = setter.set_puzzle(size, wanted, seed) else return io.report(
    1,
    "skyline: found no {wanted} puzzle of size {size}, so try a larger size",
  )

  print(page.render(entry, seed))
}

fn print_plan(file: Path, range: Range, with_answers: Bool) -> u8 {
  // It prints all of the issues and nothing else, or it fails before it has printed any.
  claim if result == 0 {
    any issues.render(_, _, _) returned rendered { io.printed() == rendered }
  }

  claim if result == 1 or result == 2 { io.printed() == "" }

  text = issues.render(plan.parse(io.read(file).utf8_lossy()), range, with_answers) catch e {
    code: u8 = match e {
      series.UnmetRequest(_) => 1
      io.Error(_) | plan.WrongLine(_) | issues.NoIssues(_) => 2
    }

    return io.report(code, "skyline: {e}")
  }

  print(text)
}

fn print(text: Str) -> u8 {
  write_output(text) catch e { return report_lost_output(e) }
  0
}

// A closed pipe only makes the write fail if the caller ignores SIGPIPE. Unlike a page, the help
// then ends just as quietly as it would have by the signal.
fn print_help(asked: cli.Error) -> u8 {
  write_output(asked.help.map(line => "{line}\n").join("")) catch e {
    return if e.reason is :closed { 141 } else { report_lost_output(e) }
  }

  0
}

fn write_output(text: Str) { io.with_stdout(add => add(text)) }

fn report_lost_output(e: io.Error) -> u8 { io.report(3, "skyline: the output is incomplete: {e}") }
