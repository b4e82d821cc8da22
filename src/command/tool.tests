// Helpers for the tests that run the real main on a simulated machine. The other files in this
// folder each cover one subject, and main.tests covers the command itself.
import server/scenarios { CommandResult, run_command }
import ../main

pub fn with_tool(files: [(Str, [u8])] = [], scene: fn()) {
  scenarios.run(main.main, autostart: false, files: files, scene)
}

// Gives the plan to the command on standard input.
pub fn run_plan(plan: [u8]) -> CommandResult {
  var result = CommandResult {}
  with_tool(() => { result = run_command("", input: plan) })
  result
}

// Gives the plan to the command as a file.
pub fn run_plan_file(plan: [u8]) -> CommandResult {
  var result = CommandResult {}
  with_tool([("loan.plan", plan)], () => { result = run_command("loan.plan") })
  result
}

pub fn all_clear(report: Str) -> CommandResult { CommandResult { exit_code: 0, stdout: report } }

pub fn trouble(report: Str) -> CommandResult { CommandResult { exit_code: 1, stdout: report } }

pub fn refusal(message: Str) -> CommandResult {
  CommandResult { exit_code: 2, stderr: "rehearse: {message}\n" }
}
