// Tests the help, and the options that are wrong or don't go together.
import server/scenarios { run_command }
import ../main { is_refused, printed, run_plan, with_tool }

const help: [u8] = embed "../golden/help.txt"

test "the help lists the options" with scenarios {
  option = each("--help", "-h")
  with_tool(() => { expect run_command(option) == printed(help) })
}

test "a wrong option is refused" with scenarios {
  arguments = each("-n 0", "-n 10", "-n five", "-d tricky", "--seed x", "extra")
  with_tool(() => {
    result = run_command(arguments)
    expect result.exit_code == 2 and result.stdout == "" and result.stderr.starts_with("skyline: ")
  })
}

test "a plan can't be used with a single page's options, even at their defaults" with scenarios {
  option = each("--size 5", "-n 4", "--difficulty medium", "--seed 0")
  with_tool(() => {
    expect is_refused(run_plan("2027-01-11 5 medium\n", option), "--plan")
  })
}

test "a range or the answers need a plan" with scenarios {
  option = each("--from 2027-01-11", "--to 2027-01-11", "--answers")
  with_tool(() => { expect is_refused(run_command(option), "--plan") })
}
