// backbone PRICES [SCRIPT]
//
// Simulates a network's sites as they find its cheapest backbone, and prints what they did.
import cli
import io
import system { Path }
import ./input { BadLine }
import ./prices
import ./report
import ./script
import ./simulation
import ./transport { Conditions, Delay, Loss, Percent }

// Finds the cheapest links that connect every site, by simulating sites that know only their own.
data Options {
  prices: cli.File,        // a line for each link, as SITE SITE PRICE, or for a lone SITE
  script: cli.File?,       // lines of TICK crash|recover|retire A, link|price A B PRICE, or cut A B
  loss: Loss = 10,         // how many packets in 100 are lost
  duplicate: Percent = 5,  // how many packets in 100 arrive twice
  delay: Delay = 10,       // a packet takes from 1 tick to this many
  seed: Int = 1,           // the same seed gives the same run
}

Options is cli.Cli {
  prices as "PRICES",
  script as "SCRIPT",
  loss as "--loss PERCENT",
  duplicate as "--duplicate PERCENT",
  delay as "--delay TICKS"
}

data BadInput { message: Text }

fn load<T: Owned>(path: Path, parse: fn(Str) -> T fails BadLine) -> T {
  text = io.read_text(path) catch e { fail BadInput { message: e.unquoted() } }
  parse(text) catch e {
    fail BadInput { message: "{path}:{e.line_number}: {e.reason}" }
  }
}

fn run(options: Options) -> u8 {
  // The exit code is 0 only if every site finished, and 1 only if one didn't.
  claim if succeeds and result <= 1 {
    last simulation.run returned outcome and outcome.is_finished() == (result == 0)
  }

  map = load(options.prices.path(), text => prices.parse(text))
  incidents = if options.script is some(file) {
    load(file.path(), text => script.parse(text, map))
  } else {
    []
  }

  conditions = Conditions {
    loss: options.loss,
    duplication: options.duplicate,
    max_delay: options.delay,
    seed: options.seed,
  }

  outcome = simulation.run(map, incidents, conditions)
  io.with_stdout(add => add(report.describe(map, outcome))) catch e {
    return io.report(101, "backbone: the output is incomplete: {e}")
  }

  if outcome.is_finished() { 0 } else { 1 }
}

fn main() -> u8 {
  // Unless its output is lost, a run exits with 0 if every site finished, and otherwise with 1.
  claim io.with_stdout failed _ or every simulation.run returned outcome {
    result == if outcome.is_finished() { 0 } else { 1 }
  }

  claim if io.with_stdout failed _ { result == 101 }

  // A file that was refused never looks like a run.
  claim if run failed _ { result == 2 }

  options = cli.read<Options>("backbone") catch e { return cli.report(e) }
  run(options) catch e { io.report(2, "backbone: {system.unquoted_line(e.message)}") }
}
