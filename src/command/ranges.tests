// Tests --from and --to.
import server/scenarios
import ../main { is_refused, printed, run_plan, with_tool }

const within_gap: [u8] = embed "../golden/within_gap.txt"
const after_gap: [u8] = embed "../golden/after_gap.txt"
const answers: [u8] = embed "../golden/answers.txt"

test "issues before a range count for repeats, and for the previous solution" with scenarios {
  lines = "2027-01-12 4 hard\n2027-01-13 5 easy\n2027-01-14 4 hard\n"
  with_tool(() => {
    expect run_plan("gap 3\n{lines}", "--from 2027-01-14") == printed(within_gap)
    expect run_plan("gap 2\n{lines}", "--from 2027-01-14") == printed(after_gap)
  })
}

test "the answers are whole pages, and issues after the range aren't set" with scenarios {
  range = each("--from 2028-02-26 --to 2028-03-02", "--from 2028-02-29 --to 2028-02-29")
  with_tool(() => {
    expect run_plan(
      "2028-02-25 5 medium\n2028-02-29 3 easy\n2028-03-03 3 hard\n",
      "{range} --answers",
    ) == printed(answers)
  })
}

test "a wrong line after the range is still refused" with scenarios {
  text = "# February\n2027-02-26 5 easy\n\n2027-02-29 5 hard\n2027-02-01 5 easy\n"
  with_tool(() => {
    expect is_refused(run_plan(text, "--to 2027-02-26"), "line 4:")
  })
}

test "an issue before the range can run out of seeds" with scenarios {
  with_tool(() => {
    result =
      run_plan("2027-01-11 1 easy\n2027-01-12 1 easy\n2027-01-13 4 easy", "--from 2027-01-13")
    expect result.exit_code == 1 and result.stdout == "" and result.stderr.contains("2027-01-12")
  })
}

test "a range with a bad date, a date before 2000 or no issue is refused" with scenarios {
  (range, reason) = each(
    ("--from 2027-02-29", "--from"),
    ("--to 2027-1-13", "--to"),
    ("--from 1999-12-31", "--from"),
    ("--to 1999-12-31", "--to"),
    ("--to 2027-01-10", "no issue"),
    ("--from 2027-01-14", "no issue"),
    ("--from 2027-01-12 --to 2027-01-12", "no issue"),
    ("--from 2027-01-13 --to 2027-01-11", "no issue"),
  )

  with_tool(() => {
    expect is_refused(run_plan("2027-01-11 1 hard\n2027-01-13 4 easy", range), reason)
  })
}
