// The table of least slacks that the command prints.
import unicode
import ./axes { Scale, ScaleRange }
import ./notation { TimerSet, time_text }
import ./rates { Level, Rate }
import ./timers { Period }

// The ends of the range, and the periods as they were given if those lie between.
fn reported_scales(range: ScaleRange) -> List<Scale> {
  claim every scale: Scale {
    result.has(scale)
      == (scale == range.low
        or scale == range.high
        or (scale == 1 and range.low <= 1 <= range.high))
  }

  // No row is about a scale that the map leaves out, and none is repeated.
  claim every scale in result { range.low <= scale <= range.high }
  claim every at in 1..result.size { result[at - 1] < result[at] }

  var scales: List<Scale> = [range.low]
  if range.low < 1 < range.high { scales.push(1) }
  if range.low < range.high { scales.push(range.high) }
  scales
}

// A low rate gets more decimals, so that one wakeup in a long horizon never reads as 0.
fn rate_text(rate: Rate) -> Text {
  var per_second = rate.per_second(), places = 3
  while per_second * 10.0.powi(places) < 1000 { places += 1 }
  "{per_second.to_fixed(places).without_trailing_zeros()}/s"
}

// Says how long a horizon is, however far it's over the cap.
fn long_horizon_text(periods: [Period]) -> Text {
  if timers.horizon_within(periods, timers.max_nanos) is some(horizon) { return time_text(horizon) }
  if timers.least_common_multiple(periods) is some(multiple) {
    "{multiple}ns"
  } else {
    "2^128ns or more"
  }
}

// The cells from the horizon on.
fn findings(periods: [Period], cap: Period, target: Level) -> List<Text> {
  horizon = timers.horizon_within(periods, cap)
    else return [long_horizon_text(periods), "-", "over the cap", "-"]
  var cells: List<Text> = [time_text(horizon), rate_text(rates.rate_with(periods, horizon, 0))]
  if rates.least_slack(periods, horizon, target) is some(slack) {
    cells.append([time_text(slack), rate_text(rates.rate_with(periods, horizon, slack))])
  } else {
    lowest = rates.rate_with(periods, horizon, timers.max_nanos)
    cells.append(["out of reach", "{rate_text(lowest)} at best"])
  }

  cells
}

pub fn least_slacks(sets: [TimerSet], scales: ScaleRange, cap: Period, target: Level) -> Text {
  var rows: List<List<Text>> = [
    ["set", "scale", "horizon", "with no slack", "least slack", "with that slack"],
  ]
  for set in sets {
    for scale in reported_scales(scales) {
      var row: List<Text> = ["{set}", axes.scale_text(scale)]
      row.append(findings(axes.scaled(set.periods, scale), cap, target))
      rows.push(row)
    }
  }

  heading = "target {rates.level_text(target)} wakeups/s, horizon cap {time_text(cap)}"
  "{heading}\n{unicode.format_table(rows, [])}"
}
