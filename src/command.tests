// Runs the real main on a simulated machine, for the tests of what the command prints.
import server/scenarios { CommandResult, run_command, write_file }
import ./main

// Every packet takes one tick, so these runs can be worked out by hand.
pub const perfect_options = "--loss 0 --duplicate 0 --delay 1"

pub fn with_prices(text: Str, scene: fn()) {
  scenarios.run(main.main, autostart: false, () => {
    write_file("prices", text)
    scene()
  })
}

pub fn expect_printed(price_lines: Str, script_lines: Str, expected: Str, exit_code: u8 = 0) {
  with_prices(price_lines, () => {
    write_file("script", script_lines)
    expect run_command("prices script {perfect_options}")
      == CommandResult { exit_code, stdout: expected }
  })
}
