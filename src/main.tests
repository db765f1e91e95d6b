// Helpers that run the real main on a simulated machine. The tests that use them are in
// src/command/, with a file for each subject.
import server/scenarios { CommandResult, run_command, write_file }

pub fn with_tool(scene: fn()) { scenarios.run(main, autostart: false, scene) }

pub fn run_plan(text: [u8], options: Str = "") -> CommandResult {
  write_file("plan.txt", text)
  run_command("--plan plan.txt {options}")
}

pub fn printed(golden: [u8]) -> CommandResult { CommandResult { stdout: golden.utf8_lossy() } }

// Says whether a run ended with exit code 2, printed nothing and gave this reason.
pub fn is_refused(result: CommandResult, reason: Str) -> Bool {
  result.exit_code == 2 and result.stdout == "" and result.stderr.contains(reason)
}
