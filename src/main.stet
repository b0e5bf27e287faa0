// The command line, and all the input and output. The other modules only compute.
import cli
import io
import system
import ./axes { Extent, ScaleRange, SlackRange }
import ./notation { Cap, TimerSet }
import ./palette { Levels }
import ./picture
import ./rates { Level }
import ./report
import ./sweep { Grid }

type TimerSets = List<TimerSet> where it.size > 0

// Draws each timer set's wakeups per second as scale and slack vary, and prints the least slack
// that reaches a target rate. A timer is PERIOD, PERIOD+OFFSET, PERIOD~LIMIT or
// PERIOD+OFFSET~LIMIT. It's first due at its offset, and is never delayed by more than its limit.
data Options {
  sets: TimerSets,  // a set of timers, such as 4ms,10ms~1ms,25ms+3ms~0
  scale: ScaleRange,  // what periods and offsets are multiplied by, such as 0.5..2
  slack: SlackRange,  // how long a timer may be delayed, such as 0..10ms
  target: Level,  // the wakeups per second to reach
  out: cli.File,  // where to save the PPM picture
  overall: Bool,  // also print the least slack that's enough for the whole range of scales
  levels: Levels?,  // the contours' rates, such as 50,100,200 (round ones by default)
  cap: Cap = Cap { horizon: 60 * rates.nanos_per_second },  // the longest horizon to simulate
  width: Extent = 600,  // how many scales to simulate
  height: Extent = 400,  // how many slacks to simulate
}

Options is cli.Cli {
  sets as "SET",
  scale as "--scale LOW..HIGH",
  slack as "--slack LOW..HIGH",
  target as "--target RATE",
  out as "-o --out FILE",
  levels as "--levels RATES",
  cap as "--cap TIME"
}

type Abandoned {}

// Begins a save and abandons it, which leaves any old file alone. Returns what stopped it from
// beginning, if anything did.
fn rehearse_save(path: Path) -> io.Error? {
  io.save_with(path, _ => fail Abandoned {}) catch e {
    if e is io.Error(problem) { return problem }
  }

  none
}

// `io.save_with` calls a path in /dev or /sys invalid, though `io.save` writes it directly. A path
// that ends in a slash is invalid too, but it can only name a folder, so `io.save` would refuse it
// as well. The few other invalid paths, such as ".", pass for devices until the real save.
fn may_be_device(path: Path, problem: io.Error) -> Bool {
  problem.reason is :invalid and not path.text().ends_with("/")
}

// Fails as saving the picture would, as far as that can be known beforehand.
fn check_savable(path: Path) {
  problem = rehearse_save(path) else return
  if not may_be_device(path, problem) { fail io.error(path, problem.reason) }

  // All that can be tried of a device, without writing to it, is whether it's there.
  if not io.exists(path) { fail io.error(path, :missing) }
}

// Refuses what's bound to be refused, so that nobody waits for a simulation first. A scale that's
// out of range is a wrong command line, which is reported before a picture that can't be saved.
fn check_before_work(options: Options) {
  for set in options.sets { axes.check_scales(set.timers, options.scale) }
  check_savable(options.out.path())
}

fn run(options: Options) {
  claim if succeeds {
    report.table_text(
      options.sets, options.scale, options.cap.horizon, options.target, options.overall,
    ) returns text and io.printed() == text.bytes
  }

  // The table is only printed once the picture has been saved.
  claim before io.with_stdout(_) { io.save returned _ }

  check_before_work(options)

  grid = Grid {
    scales: options.scale,
    slacks: options.slack,
    width: options.width,
    height: options.height,
    cap: options.cap.horizon,
  }

  table = report.table_text(options.sets, grid.scales, grid.cap, options.target, options.overall)
  maps = options.sets.map(set => sweep.simulate_set(set, grid))
  io.save(options.out.path(), picture.draw(maps, grid, options.levels, options.target).to_ppm())
  io.with_stdout(add => add(table))
}

fn main() -> u8 {
  options = cli.read<Options>("slack-map") catch e { return cli.report(e) }
  run(options) catch e {
    return match e {
      axes.PeriodOutOfRange(problem) =>
        io.report(2, "slack-map: {system.unquoted_line(problem.text())}")
      io.Error(problem) => io.report(1, "slack-map: {problem}")
    }
  }

  0
}
