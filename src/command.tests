// Helpers for the tests that run the real main on a simulated machine.
import server/scenarios { CommandResult, run_command }
import ./main

pub fn with_tool(scene: fn(), files: [(Str, [u8])] = []) {
  scenarios.run(main.main, autostart: false, files: files, scene)
}

// `expected` is the whole report, but for its last line break.
pub fn expect_report(options: Str, input: Str, expected: Str) {
  expect run_command(options, input: input) == CommandResult { stdout: "{expected}\n" }
}

// Expects the command to refuse and print no report. Returns its message.
pub fn refusal_of(options: Str, input: Str) -> Text {
  ran = run_command(options, input: input)
  message = ran.stderr.trim_prefix("anova: ").trim_suffix("\n")
  expect ran == CommandResult { exit_code: 1, stderr: "anova: {message}\n" }
  copy message
}
