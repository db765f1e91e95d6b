// These tests run the real main on a simulated machine.
import sim
import time
import server/scenarios { CommandResult, run_command, write_file }
import ./reader

type MiddleSize = Int where 4 <= it <= 6

fn with_tool(scene: fn()) { scenarios.run(main, autostart: false, scene) }

test "the heading gives the size, the grade and the seed" with scenarios {
  with_tool(() => {
    expect run_command("--seed 7").stdout.lines()[0]
      == "Skyline 5 by 5, medium, needs no guesses (seed 7)"
    expect run_command("-n 4 -d expert --seed -1").stdout.lines()[0]
      == "Skyline 4 by 4, expert, needs guesses (seed -1)"
  })
}

test "a fresh seed is printed, and repeats its puzzle" with scenarios {
  with_tool(() => {
    first = run_command("-n 4 -d easy")
    seed = first.stdout.lines()[0].cut_last(' ').1 else panic("no seed")
    expect run_command("-n 4 -d easy --seed {seed.trim_suffix(")")}") == first
  })
}

test "a wrong option is refused" with scenarios {
  arguments = each("-n 0", "-n 10", "-n five", "-d tricky", "--seed x", "extra")
  with_tool(() => {
    result = run_command(arguments)
    expect result.exit_code == 2 and result.stdout == "" and result.stderr.starts_with("skyline: ")
  })
}

test "a size that's too small for the difficulty is reported" with scenarios {
  with_tool(() => {
    expect run_command("-n 2 -d hard") == CommandResult {
      exit_code: 1,
      stderr: "skyline: found no hard puzzle of size 2, so try a larger size\n",
    }
  })
}

test "a reader can follow the printed page to its solution" (
  seed: Int,
  wanted: Difficulty,
  size: MiddleSize,
) with scenarios {
  with_tool(() => reader.check_page(run_command("-n {size} -d {wanted} --seed {seed}").stdout))
}

// Half of these are of size 9, whose lines are read in another way.
test "and at the large sizes" (wanted: Difficulty) with scenarios {
  set_time_limit(120s)
  (size, seed) = (sim.one_of([7, 8, 9, 9]), Sim.below(fresh_seeds))
  with_tool(() => reader.check_page(run_command("-n {size} -d {wanted} --seed {seed}").stdout))
}

test "and on fixed seeds, from the smallest size to the largest" with scenarios {
  set_time_limit(120s)
  arguments = each(
    "-n 1 -d easy",
    "-n 2 -d easy",
    "-n 3 -d easy",
    "-n 7 -d expert",
    "-n 8 -d hard",
    "-n 9 -d expert",
  )
  with_tool(() => reader.check_page(run_command("{arguments} --seed 1").stdout))
}

fn printed_solution(size: Int, wanted: Difficulty, seed: Int) -> Text {
  page = run_command("-n {size} -d {wanted} --seed {seed}").stdout
  rest = page.cut_text("\nSolution\n").1 else panic("no solution")

  // The clues are left out, since they can differ around the same towers.
  rows = rest.cut_text("\nExplanation\n").0.lines()
  rows.filter_map(row => row.cut('|').1).map(row => row.cut_last('|').0).join("\n")
}

test "a fortnight's stock of sizes 6 to 9 has 224 different solutions" with scenarios {
  set_time_limit(120s)
  size = each(6..=9)
  with_tool(() => {
    var solutions = Set<Text>()
    for wanted in Difficulty.all {
      for seed in 1..=14 { solutions.add(printed_solution(size, wanted, seed)) }
    }

    expect solutions.size == 4 * 14
  })
}

test "a hard or an expert page lists each step's orderings, and has 100 at most" with scenarios {
  set_time_limit(120s)
  arguments = each("-n 9 -d hard --seed 70", "-n 9 -d expert --seed 181")
  with_tool(() => {
    page = run_command(arguments).stdout
    words = page.replace(",", "").words().map(word => "{word}")
    for at, word in words {
      if word == "orderings" {
        expect words[at - 1].to_int() is some(count) and count <= 100 and words[at + 1] == "left:"
      }
    }

    reader.check_page(page)
  })
}

test "a step may rest on exactly 100 orderings" with scenarios {
  set_time_limit(120s)
  arguments = each("-n 7 -d expert --seed 32", "-n 8 -d hard --seed 136", "-n 9 -d hard --seed 32")
  with_tool(() => {
    page = run_command(arguments).stdout
    expect page.words().list().join(" ").contains(" has 100 orderings left: ")
    reader.check_page(page)
  })
}

fn run_plan(text: [u8], options: Str = "") -> CommandResult {
  write_file("plan.txt", text)
  run_command("--plan plan.txt {options}")
}

fn printed(golden: [u8]) -> CommandResult { CommandResult { stdout: golden.utf8_lossy() } }

const help: [u8] = embed "golden/help.txt"
const three_issues: [u8] = embed "golden/three_issues.txt"
const giveaway: [u8] = embed "golden/giveaway.txt"
const day_before: [u8] = embed "golden/day_before.txt"
const within_gap: [u8] = embed "golden/within_gap.txt"
const after_gap: [u8] = embed "golden/after_gap.txt"
const answers: [u8] = embed "golden/answers.txt"
const named_seed: [u8] = embed "golden/named_seed.txt"
const named_answers: [u8] = embed "golden/named_answers.txt"
const named_before_range: [u8] = embed "golden/named_before_range.txt"
const largest_seed: [u8] = embed "golden/largest_seed.txt"

test "the help lists the options" with scenarios {
  option = each("--help", "-h")
  with_tool(() => { expect run_command(option) == printed(help) })
}

test "each issue has its puzzle, and the solution for the one before" with scenarios {
  with_tool(() => {
    expect run_plan(
      "# Week 2\r\n2027-01-11 4 easy\r\n\r\n  2027-01-12\t5  hard \r\n2027-01-15 6 expert"
    ) == printed(three_issues)
    expect run_plan("gap 1\n2027-01-29 4 easy\n2027-01-30 4 medium\n") == printed(giveaway)
  })
}

fn day(at: Int) -> time.Date {
  time.Date { year: 2027, month: 1, day: 11 }.plus_days(at) else panic("too late")
}

// The solution for 2027-03-08 is printed on 2027-03-09, and is also the one for 2027-03-10.
test "only the previous issue's solution is passed over" with scenarios {
  set_time_limit(120s)
  weekdays = List.filled_by(43, at => "{day(at / 5 * 7 + at % 5)} 4 easy\n").join("")
  with_tool(() => {
    expect run_plan("gap 180\n{weekdays}", "--from 2027-03-09") == printed(day_before)
  })
}

fn out_of_seeds(date: Str) -> CommandResult {
  advice = "try a larger size on that line, and leave the gap and the earlier lines as they are"
  CommandResult { exit_code: 1, stderr: "skyline: found no new puzzle for {date}, so {advice}\n" }
}

test "the first issue that runs out of seeds is reported, and none is printed" with scenarios {
  with_tool(() => {
    expect run_plan("2027-01-11 1 easy\n2027-01-12 4 easy\n2027-01-13 1 easy\n2027-01-14 3 hard\n")
      == out_of_seeds("2027-01-13")
    expect run_plan("gap 1\n2027-01-11 1 easy\n2027-01-12 1 easy\n") == out_of_seeds("2027-01-12")
  })
}

// The small sizes soon run out.
type SmallSize = Int where 1 <= it <= 3
type SmallSizes = List<SmallSize> where it.size <= 8
type ShortGap = Int where 1 <= it <= 12

// An editor adds an easy issue each day, and does as the message says until it can be set.
test "doing what a message advises never changes an earlier issue" (
  gap: ShortGap?,
  sizes: SmallSizes,
) with scenarios {
  set_time_limit(120s)
  with_tool(() => {
    var earlier = if gap is some(days) { "gap {days}\n" } else { "" }, published = ""
    for at, first_choice in sizes {
      var size: Int = first_choice
      var result = run_plan("{earlier}{day(at)} {size} easy\n")
      while result.exit_code != 0 {
        // Any other advice has to be followed here too.
        expect result == out_of_seeds("{day(at)}")
        size += 1 + Sim.below(2)
        result = run_plan("{earlier}{day(at)} {size} easy\n")
      }

      expect result.stdout.starts_with(published)
      earlier.add("{day(at)} {size} easy\n")
      published = result.stdout
    }
  })
}

fn is_refused(result: CommandResult, reason: Str) -> Bool {
  result.exit_code == 2 and result.stdout == "" and result.stderr.contains(reason)
}

test "a plan that's missing, empty or wrong is refused before any issue is set" with scenarios {
  with_tool(() => {
    expect is_refused(run_command("--plan missing.txt"), "missing.txt")
    expect is_refused(run_plan("gap 3\n# Nothing yet\n"), "no issue")
    expect is_refused(run_plan("2027-01-11 1 hard\n\n2027-01-12 4\n"), "line 3:")
  })
}

test "bytes that aren't UTF-8 are only wrong outside a comment" with scenarios {
  with_tool(() => {
    expect run_plan(concat(["# F", [0xe9], "vrier\n2027-02-01 4 easy"])).exit_code == 0
    expect is_refused(run_plan(concat(["\n2027-02-01 4 easy", [0xe9]])), "line 2:")
  })
}

test "a plan can't be used with a single page's options, even at their defaults" with scenarios {
  option = each("--size 5", "-n 4", "--difficulty medium", "--seed 0")
  with_tool(() => {
    expect is_refused(run_plan("2027-01-11 5 medium\n", option), "--plan")
  })
}

test "issues before a range count for repeats, and for the previous solution" with scenarios {
  slots = "2027-01-12 4 hard\n2027-01-13 5 easy\n2027-01-14 4 hard\n"
  with_tool(() => {
    expect run_plan("gap 3\n{slots}", "--from 2027-01-14") == printed(within_gap)
    expect run_plan("gap 2\n{slots}", "--from 2027-01-14") == printed(after_gap)
  })
}

test "the answers are whole pages, and issues after the range aren't set" with scenarios {
  range = each("--from 2028-02-26 --to 2028-03-02", "--from 2028-02-29 --to 2028-02-29")
  with_tool(() => {
    expect run_plan(
      "2028-02-25 5 medium\n2028-02-29 3 easy\n2028-03-03 3 hard\n",
      "{range} --answers",
    ) == printed(answers)
  })
}

test "a wrong line after the range is still refused" with scenarios {
  text = "# February\n2027-02-26 5 easy\n\n2027-02-29 5 hard\n2027-02-01 5 easy\n"
  with_tool(() => {
    expect is_refused(run_plan(text, "--to 2027-02-26"), "line 4:")
  })
}

test "an issue before the range can run out of seeds" with scenarios {
  with_tool(() => {
    result =
      run_plan("2027-01-11 1 easy\n2027-01-12 1 easy\n2027-01-13 4 easy", "--from 2027-01-13")
    expect result.exit_code == 1 and result.stdout == "" and result.stderr.contains("2027-01-12")
  })
}

test "a range with a bad date or no issue is refused" with scenarios {
  (range, reason) = each(
    ("--from 2027-02-29", "--from"),
    ("--to 2027-1-13", "--to"),
    ("--from 1999-12-31", "--from"),
    ("--to 2027-01-10", "no issue"),
    ("--from 2027-01-14", "no issue"),
    ("--from 2027-01-12 --to 2027-01-12", "no issue"),
    ("--from 2027-01-13 --to 2027-01-11", "no issue"),
  )

  with_tool(() => {
    expect is_refused(run_plan("2027-01-11 1 hard\n2027-01-13 4 easy", range), reason)
  })
}

test "a range or the answers need a plan" with scenarios {
  option = each("--from 2027-01-11", "--to 2027-01-11", "--answers")
  with_tool(() => { expect is_refused(run_command(option), "--plan") })
}

test "an issue that names a seed is printed like any other" with scenarios {
  with_tool(() => {
    expect run_plan("2027-01-11 4 easy\n2027-01-12 5 hard 4711\n2027-01-13 6 medium\n")
      == printed(named_seed)
    expect run_plan("gap 30\r\n2027-03-01\t4  medium\t007 \r\n2027-03-02 5 easy 0\r\n", "--answers")
      == printed(named_answers)
    expect run_plan("2027-04-02 7 expert 583920174\n2027-04-05 5 medium\n", "--from 2027-04-05")
      == printed(named_before_range)
    expect run_plan(
      "2027-05-03 6 easy 9223372036854775807\n2027-05-04 3 hard 1\n",
      "--to 2027-05-03",
    ) == printed(largest_seed)
  })
}

test "its answers are that seed's single page" (
  seed: plan.NamedSeed,
  wanted: Difficulty,
  size: MiddleSize,
) with scenarios {
  with_tool(() => {
    single = run_command("-n {size} -d {wanted} --seed {seed}").stdout
    expect run_plan("2027-01-12 {size} {wanted} {seed}", "--answers")
      == CommandResult { stdout: "== 2027-01-12 ==\n{single}\n" }
  })
}

test "a named seed that won't do is reported, even before the range, and nothing is printed"
    with scenarios {
  (text, message) = each(
    (
      "2027-01-11 5 easy 12\n2027-01-12 3 hard 12\n",
      "seed 12 for 2027-01-12 gives no puzzle of that size and difficulty",
    ),
    (
      "2027-01-11 5 easy 12\n2027-01-12 4 easy\n2027-01-13 5 easy 012\n",
      "seed 12 for 2027-01-13 gives an earlier issue's puzzle, counting turns and mirrors",
    ),
    (
      "2027-01-11 5 hard 4711\n2027-01-12 4 easy\n2027-01-13 5 hard 4711\n",
      "seed 4711 for 2027-01-13 gives an earlier issue's puzzle, counting turns and mirrors",
    ),
    (
      "2027-01-29 4 easy\n2027-01-30 4 medium 2027013000\n",
      "seed 2027013000 for 2027-01-30 gives the previous issue's solution, counting turns and mirrors",
    ),
  )

  refusal = CommandResult { exit_code: 1, stderr: "skyline: {message}\n" }
  with_tool(() => {
    expect run_plan(text) == refusal
    expect run_plan("{text}2027-02-01 6 easy\n", "--from 2027-02-01 --answers") == refusal
  })
}

test "a wrong seed makes a wrong line, even after the range" with scenarios {
  with_tool(() => {
    expect is_refused(
      run_plan(
        "2027-01-11 5 easy 12\n\n2027-01-12 6 hard 9223372036854775808\n",
        "--to 2027-01-11",
      ),
      "line 3:",
    )
    expect is_refused(
      run_plan("2027-01-11 5 easy 12\n2027-01-12 6 hard -5\n2027-01-13 4 easy 1 2\n"),
      "line 2:",
    )
  })
}

test "a range can't start or end before the year 2000" with scenarios {
  option = each("--from", "--to")
  with_tool(() => {
    expect is_refused(run_plan("2027-01-11 5 medium\n", "{option} 1999-12-31"), option)
  })
}
