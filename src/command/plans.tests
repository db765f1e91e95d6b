// Tests the issues that the command prints for a plan, and what it says when it can't.
import sim
import time
import server/scenarios { CommandResult, run_command }
import ../main { is_refused, printed, run_plan, with_tool }
import ../samples { SizeBetween }

const three_issues: [u8] = embed "../golden/three_issues.txt"
const giveaway: [u8] = embed "../golden/giveaway.txt"
const day_before: [u8] = embed "../golden/day_before.txt"

// The small sizes soon run out.
type SmallSizes = List<SizeBetween<1, 3>> where it.size <= 8
type ShortGap = Int where 1 <= it <= 12

fn day(at: Int) -> time.Date {
  time.Date { year: 2027, month: 1, day: 11 }.plus_days(at) else panic("too late")
}

fn out_of_seeds(date: Str) -> CommandResult {
  advice = "try a larger size on that line, and leave the gap and the earlier lines as they are"
  CommandResult { exit_code: 1, stderr: "skyline: found no new puzzle for {date}, so {advice}\n" }
}

test "each issue has its puzzle, and the solution for the one before" with scenarios {
  with_tool(() => {
    expect run_plan(
      "# Week 2\r\n2027-01-11 4 easy\r\n\r\n  2027-01-12\t5  hard \r\n2027-01-15 6 expert"
    ) == printed(three_issues)
    expect run_plan("gap 1\n2027-01-29 4 easy\n2027-01-30 4 medium\n") == printed(giveaway)
  })
}

// The solution for 2027-03-08 is printed on 2027-03-09, and is also the one for 2027-03-10.
test "only the previous issue's solution is passed over" with scenarios {
  set_time_limit(120s)
  weekdays = List.filled_by(43, at => "{day(at / 5 * 7 + at % 5)} 4 easy\n").join("")
  with_tool(() => {
    expect run_plan("gap 180\n{weekdays}", "--from 2027-03-09") == printed(day_before)
  })
}

test "the first issue that runs out of seeds is reported, and none is printed" with scenarios {
  with_tool(() => {
    expect run_plan("2027-01-11 1 easy\n2027-01-12 4 easy\n2027-01-13 1 easy\n2027-01-14 3 hard\n")
      == out_of_seeds("2027-01-13")
    expect run_plan("gap 1\n2027-01-11 1 easy\n2027-01-12 1 easy\n") == out_of_seeds("2027-01-12")
  })
}

// An editor adds an easy issue each day, and does as the message says until it can be set.
test "doing what a message advises never changes an earlier issue" (
  gap: ShortGap?,
  sizes: SmallSizes,
) with scenarios {
  set_time_limit(120s)
  with_tool(() => {
    var earlier = if gap is some(days) { "gap {days}\n" } else { "" }, published = ""
    for at, first_choice in sizes {
      var size: Int = first_choice
      var result = run_plan("{earlier}{day(at)} {size} easy\n")
      while result.exit_code != 0 {
        // Any other advice has to be followed here too.
        expect result == out_of_seeds("{day(at)}")
        size += 1 + Sim.below(2)
        result = run_plan("{earlier}{day(at)} {size} easy\n")
      }

      expect result.stdout.starts_with(published)
      earlier.add("{day(at)} {size} easy\n")
      published = result.stdout
    }
  })
}

test "a plan that's missing, empty or wrong is refused before any issue is set" with scenarios {
  with_tool(() => {
    expect is_refused(run_command("--plan missing.txt"), "missing.txt")
    expect is_refused(run_plan("gap 3\n# Nothing yet\n"), "no issue")
    expect is_refused(run_plan("2027-01-11 1 hard\n\n2027-01-12 4\n"), "line 3:")
  })
}

test "bytes that aren't UTF-8 are only wrong outside a comment" with scenarios {
  with_tool(() => {
    expect run_plan(concat(["# F", [0xe9], "vrier\n2027-02-01 4 easy"])).exit_code == 0
    expect is_refused(run_plan(concat(["\n2027-02-01 4 easy", [0xe9]])), "line 2:")
  })
}
