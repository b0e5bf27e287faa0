// The command line, and all the input and output. The other modules only compute.
import cli
import io
import system
import ./axes { ScaleRange }
import ./notation { Cap, TimerSet }
import ./rates { Level }
import ./report

type TimerSets = List<TimerSet> where it.size > 0

// Prints the least slack at which each timer set wakes no more often than a target rate.
data Options {
  sets: TimerSets,  // a timer set's periods, such as 4ms,10ms,25ms
  scale: ScaleRange,  // what the periods are multiplied by, such as 0.5..2
  target: Level,  // the wakeups per second to reach
  cap: Cap = Cap { horizon: 60 * rates.nanos_per_second },  // the longest horizon to simulate
}

Options is cli.Cli {
  sets as "SET", scale as "--scale LOW..HIGH", target as "--target RATE", cap as "--cap TIME"
}

fn run(options: Options) {
  table = report.least_slacks(options.sets, options.scale, options.cap.horizon, options.target)
  io.with_stdout(add => add(table))
}

fn main() -> u8 {
  options = cli.read<Options>("slack-map") catch e { return cli.report(e) }
  run(options) catch e {
    return match e {
      axes.PeriodOutOfRange(problem) =>
        io.report(2, "slack-map: {system.unquoted_line(problem.text())}")
      io.Error(problem) => io.report(1, "slack-map: {problem}")
    }
  }

  0
}
