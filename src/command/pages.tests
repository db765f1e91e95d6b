// Tests the command's single pages.
import sim
import server/scenarios { CommandResult, run_command }
import ../difficulty { Difficulty }
import ../main { with_tool }
import ../reader
import ../samples { SizeBetween }

fn printed_solution(size: Int, wanted: Difficulty, seed: Int) -> Text {
  page = run_command("-n {size} -d {wanted} --seed {seed}").stdout
  rest = page.cut_text("\nSolution\n").1 else panic("no solution")

  // The clues are left out, since they can differ around the same towers.
  rows = rest.cut_text("\nExplanation\n").0.lines()
  rows.filter_map(row => row.cut('|').1).map(row => row.cut_last('|').0).join("\n")
}

test "the heading gives the size, the grade and the seed" with scenarios {
  with_tool(() => {
    expect run_command("--seed 7").stdout.lines()[0]
      == "Skyline 5 by 5, medium, needs no guesses (seed 7)"
    expect run_command("-n 4 -d expert --seed -1").stdout.lines()[0]
      == "Skyline 4 by 4, expert, needs guesses (seed -1)"
  })
}

test "a fresh seed is printed, and repeats its puzzle" with scenarios {
  with_tool(() => {
    first = run_command("-n 4 -d easy")
    seed = first.stdout.lines()[0].cut_last(' ').1 else panic("no seed")
    expect run_command("-n 4 -d easy --seed {seed.trim_suffix(")")}") == first
  })
}

test "a size that's too small for the difficulty is reported" with scenarios {
  with_tool(() => {
    expect run_command("-n 2 -d hard") == CommandResult {
      exit_code: 1,
      stderr: "skyline: found no hard puzzle of size 2, so try a larger size\n",
    }
  })
}

test "a reader can follow a page of size 4 to 6 to its solution" (
  seed: Int,
  wanted: Difficulty,
  size: SizeBetween<4, 6>,
) with scenarios {
  with_tool(() => reader.check_page(run_command("-n {size} -d {wanted} --seed {seed}").stdout))
}

// Half of these are of size 9, whose lines are read in another way.
test "a reader can follow a page of size 7 to 9 to its solution" (wanted: Difficulty)
    with scenarios {
  set_time_limit(120s)
  (size, seed) = (sim.one_of([7, 8, 9, 9]), Sim.below(1_000_000_000))
  with_tool(() => reader.check_page(run_command("-n {size} -d {wanted} --seed {seed}").stdout))
}

test "a reader can follow the pages of seed 1, from the smallest size to the largest"
    with scenarios {
  set_time_limit(120s)
  arguments = each(
    "-n 1 -d easy",
    "-n 2 -d easy",
    "-n 3 -d easy",
    "-n 7 -d expert",
    "-n 8 -d hard",
    "-n 9 -d expert",
  )
  with_tool(() => reader.check_page(run_command("{arguments} --seed 1").stdout))
}

test "a fortnight's stock of sizes 6 to 9 has 224 different solutions" with scenarios {
  set_time_limit(120s)
  size = each(6..=9)
  with_tool(() => {
    var solutions = Set<Text>()
    for wanted in Difficulty.all {
      for seed in 1..=14 { solutions.add(printed_solution(size, wanted, seed)) }
    }

    expect solutions.size == 4 * 14
  })
}

test "a hard or an expert page lists each step's orderings, and has 100 at most" with scenarios {
  set_time_limit(120s)
  arguments = each("-n 9 -d hard --seed 70", "-n 9 -d expert --seed 181")
  with_tool(() => {
    page = run_command(arguments).stdout
    words = page.replace(",", "").words().map(word => "{word}")
    for at, word in words {
      if word == "orderings" {
        expect words[at - 1].to_int() is some(count) and count <= 100 and words[at + 1] == "left:"
      }
    }

    reader.check_page(page)
  })
}

test "a step may rest on exactly 100 orderings" with scenarios {
  set_time_limit(120s)
  arguments = each("-n 7 -d expert --seed 32", "-n 8 -d hard --seed 136", "-n 9 -d hard --seed 32")
  with_tool(() => {
    page = run_command(arguments).stdout
    expect page.words().list().join(" ").contains(" has 100 orderings left: ")
    reader.check_page(page)
  })
}
