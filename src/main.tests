// Runs the real main on a simulated machine, for the tests in end_to_end/.
import server/scenarios { CommandResult, run_command }

const season: [u8] = embed "../examples/season.yard"

// The machine starts with the example script, in a file called season.
pub fn with_tool(scene: fn()) {
  scenarios.run(main, autostart: false, files: [("season", season)], scene)
}

// Plays a script from standard input, which has to print exactly this log and no error.
pub fn expect_log(input: Str, stdout: Str, command: Str = "run", exit_code: u8 = 0) {
  with_tool(() => {
    expect run_command(command, input: input) == CommandResult { exit_code, stdout }
  })
}

// The script has to be refused with this message, before any of it runs.
pub fn expect_refusal(input: Str, message: Str) {
  with_tool(() => {
    expect run_command("run", input: input)
      == CommandResult { exit_code: 2, stderr: "apiary: {message}\n" }
  })
}
