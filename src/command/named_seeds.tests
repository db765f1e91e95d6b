// Tests the lines of a plan that name a seed.
import server/scenarios { CommandResult, run_command }
import ../difficulty { Difficulty }
import ../main { is_refused, printed, run_plan, with_tool }
import ../plan
import ../samples { SizeBetween }

const named_seed: [u8] = embed "../golden/named_seed.txt"
const named_answers: [u8] = embed "../golden/named_answers.txt"
const named_before_range: [u8] = embed "../golden/named_before_range.txt"
const largest_seed: [u8] = embed "../golden/largest_seed.txt"

test "an issue that names a seed is printed like any other" with scenarios {
  with_tool(() => {
    expect run_plan("2027-01-11 4 easy\n2027-01-12 5 hard 4711\n2027-01-13 6 medium\n")
      == printed(named_seed)
    expect run_plan("gap 30\r\n2027-03-01\t4  medium\t007 \r\n2027-03-02 5 easy 0\r\n", "--answers")
      == printed(named_answers)
    expect run_plan("2027-04-02 7 expert 583920174\n2027-04-05 5 medium\n", "--from 2027-04-05")
      == printed(named_before_range)
    expect run_plan(
      "2027-05-03 6 easy 9223372036854775807\n2027-05-04 3 hard 1\n",
      "--to 2027-05-03",
    ) == printed(largest_seed)
  })
}

test "the answers for an issue that names a seed are that seed's single page" (
  seed: plan.NamedSeed,
  wanted: Difficulty,
  size: SizeBetween<4, 6>,
) with scenarios {
  with_tool(() => {
    single = run_command("-n {size} -d {wanted} --seed {seed}").stdout
    expect run_plan("2027-01-12 {size} {wanted} {seed}", "--answers")
      == CommandResult { stdout: "== 2027-01-12 ==\n{single}\n" }
  })
}

test "a named seed that won't do is reported, even before the range, and nothing is printed"
    with scenarios {
  (text, message) = each(
    (
      "2027-01-11 5 easy 12\n2027-01-12 3 hard 12\n",
      "seed 12 for 2027-01-12 gives no puzzle of that size and difficulty",
    ),
    (
      "2027-01-11 5 easy 12\n2027-01-12 4 easy\n2027-01-13 5 easy 012\n",
      "seed 12 for 2027-01-13 gives an earlier issue's puzzle, counting turns and mirrors",
    ),
    (
      "2027-01-11 5 hard 4711\n2027-01-12 4 easy\n2027-01-13 5 hard 4711\n",
      "seed 4711 for 2027-01-13 gives an earlier issue's puzzle, counting turns and mirrors",
    ),
    (
      "2027-01-29 4 easy\n2027-01-30 4 medium 2027013000\n",
      "seed 2027013000 for 2027-01-30 gives the previous issue's solution, counting turns and mirrors",
    ),
  )

  refusal = CommandResult { exit_code: 1, stderr: "skyline: {message}\n" }
  with_tool(() => {
    expect run_plan(text) == refusal
    expect run_plan("{text}2027-02-01 6 easy\n", "--from 2027-02-01 --answers") == refusal
  })
}

test "a wrong seed makes a wrong line, even after the range" with scenarios {
  with_tool(() => {
    expect is_refused(
      run_plan(
        "2027-01-11 5 easy 12\n\n2027-01-12 6 hard 9223372036854775808\n",
        "--to 2027-01-11",
      ),
      "line 3:",
    )
    expect is_refused(
      run_plan("2027-01-11 5 easy 12\n2027-01-12 6 hard -5\n2027-01-13 4 easy 1 2\n"),
      "line 2:",
    )
  })
}
