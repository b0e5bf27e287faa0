// Helpers for the tests in command/, which run the real main on a simulated machine.
import server/scenarios { CommandResult, read_file_bytes, run_command }

pub fn with_tool(scene: fn()) { scenarios.run(main, autostart: false, scene) }

// Runs the command with a tiny picture. A later option replaces an earlier one.
pub fn run_small(arguments: Str) -> CommandResult {
  run_command("--slack 0..1ms --width 3 --height 3 -o map.ppm {arguments}")
}

pub fn expect_table(arguments: Str, expected: Str) {
  with_tool(() => {
    expect run_small(arguments) == CommandResult { stdout: expected }
  })
}

pub fn expect_refusal(arguments: Str, message: Str) {
  result = run_small(arguments)
  expect result.exit_code == 2 and result.stdout == ""
  expect result.stderr.contains(message)
  expect read_file_bytes("map.ppm") is none
}
