// The table of least slacks that the command prints.
import unicode
import ./axes { Scale, ScaleRange }
import ./notation { TimerSet, time_text }
import ./overall
import ./rates { Level, Rate }
import ./rounding
import ./timers { Nanos, Period, Timer, horizon_within, least_common_multiple, max_nanos }

type Row = List<Text>

// The ends of the range, and the periods as they were given if those lie between.
fn reported_scales(range: ScaleRange) -> List<Scale> {
  claim every scale: Scale {
    result.has(scale)
      == (scale == range.low
        or scale == range.high
        or (scale == 1 and range.low <= 1 <= range.high))
  }

  // No row is about a scale that the map leaves out, and none is repeated.
  claim every scale in result { range.low <= scale <= range.high }
  claim every at in 1..result.size { result[at - 1] < result[at] }

  var scales: List<Scale> = [range.low]
  if range.low < 1 < range.high { scales.push(1) }
  if range.low < range.high { scales.push(range.high) }
  scales
}

fn rate_text(rate: Rate, target: Level) -> Text { "{rounding.per_second_text(rate, target)}/s" }

// Says how long a horizon is, however far it's over the cap.
fn horizon_text(timers: [Timer]) -> Text {
  if horizon_within(timers, max_nanos) is some(horizon) { return time_text(horizon) }
  if least_common_multiple(timers) is some(multiple) { "{multiple}ns" } else { "2^128ns or more" }
}

spec fn says_rate(cell: Str, timers: [Timer], slack: Nanos, target: Level) -> Bool {
  any rate: Rate {
    rates.is_long_run_rate(rate, timers, slack) and cell == rate_text(rate, target)
  }
}

// True if these are what "least slack" and "with that slack" should say of these periods.
spec fn says_least_slack(cell: Str, rate_cell: Str, timers: [Timer], target: Level) -> Bool {
  any least: Nanos {
    cell == time_text(least)
      and says_rate(rate_cell, timers, least, target)
      and rates.is_least_slack(least, timers, target)
  }
}

fn best_rate_text(rate: Rate, target: Level) -> Text { "at best {rate_text(rate, target)}" }

// True if these are what they should say when no slack is enough.
spec fn says_out_of_reach(cell: Str, rate_cell: Str, timers: [Timer], target: Level) -> Bool {
  cell == "out of reach" and any best: Rate {
    rates.is_long_run_rate(best, timers, max_nanos) and rate_cell == best_rate_text(best, target)
  }
}

// The cells from the horizon on.
fn findings(timers: [Timer], cap: Period, target: Level) -> List<Text> {
  require timers.size > 0
  claim result.size == 4 and result[0] == horizon_text(timers)
  claim if horizon_within(timers, cap) is some(horizon) {
    result[0] == time_text(horizon)
      and says_rate(result[1], timers, 0, target)
      and if rates.is_out_of_reach(timers, target) {
        says_out_of_reach(result[2], result[3], timers, target)
      } else {
        says_least_slack(result[2], result[3], timers, target)
      }
  } else {
    result[2] == "over the cap"
  }

  horizon = horizon_within(timers, cap) else return [horizon_text(timers), "-", "over the cap", "-"]
  (least, with_that) = match rates.least_slack(timers, horizon, target) {
    some(slack) => (time_text(slack), rate_text(rates.rate_with(timers, horizon, slack), target))
    none =>
      (Text("out of reach"), best_rate_text(rates.rate_with(timers, horizon, max_nanos), target))
  }

  [time_text(horizon), rate_text(rates.rate_with(timers, horizon, 0), target), least, with_that]
}

fn row_for(set: TimerSet, scale: Scale, cap: Period, target: Level) -> Row {
  claim if succeeds {
    result.size == 6
      and result[0] == "{set}"
      and result[1] == axes.scale_text(scale)
      and axes.scaled(set.timers, scale) returns timers
      and result[2..] == findings(timers, cap, target)
  }

  var row: Row = ["{set}", axes.scale_text(scale)]
  row.append(findings(axes.scaled(set.timers, scale), cap, target))
  row
}

fn rows_by_set(sets: [TimerSet], scales: [Scale], cap: Period, target: Level) -> List<List<Row>> {
  claim if succeeds {
    result.size == sets.size and every i, set in sets {
      result[i].size == scales.size
        and every j, scale in scales { result[i][j] == row_for(set, scale, cap, target) }
    }
  }

  sets.map(set => scales.map(scale => row_for(set, scale, cap, target)))
}

fn blame_text(scale: Scale) -> Text { "at scale {axes.scale_text(scale)}" }

// The overall row's cells from the horizon on, if no other row shows a reason to refuse.
fn overall_findings(timers: [Timer], range: ScaleRange, cap: Period, target: Level) -> List<Text> {
  require timers.size > 0
  claim if succeeds { result.size == 4 and result[1] == "-" }
  claim if succeeds {
    overall.least_slack(timers, range, cap, target) returns found and match found {
      :slack(least) => result[0] == "-" and result[2] == time_text(least) and result[3] == "-"
      :over_cap(scale) => result[2] == "over the cap" and result[3] == blame_text(scale)
      :out_of_reach(scale) => result[2] == "out of reach" and result[3] == blame_text(scale)
    }
  }

  // A row for the scale that's named would have the same horizon and the same verdict.
  claim if succeeds
      and overall.least_slack(timers, range, cap, target) returns found
      and found is :over_cap(scale) | :out_of_reach(scale)
      and axes.scaled(timers, scale) returns scaled
      and findings(scaled, cap, target) returns alone {
    result[0] == alone[0] and result[2] == alone[2]
  }

  (verdict, scale) = match overall.least_slack(timers, range, cap, target) {
    :slack(least) => return ["-", "-", time_text(least), "-"]
    :over_cap(scale) => ("over the cap", scale)
    :out_of_reach(scale) => ("out of reach", scale)
  }

  [horizon_text(axes.scaled(timers, scale)), "-", verdict, blame_text(scale)]
}

// True if one of the rows has this under "least slack".
fn any_says(rows: [Row], cell: Str) -> Bool { rows.any(row => row[4] == cell) }

// The row that follows a set's others.
fn overall_row(set: TimerSet, rows: [Row], range: ScaleRange, cap: Period, target: Level) -> Row {
  require rows.all(row => row.size == 6)
  claim if succeeds {
    result.size == 6 and result[0] == "{set}" and result[1] == "{range}"
  }

  claim if succeeds {
    if any row in rows { row[4] == "out of reach" } {
      result[2..] == ["-", "-", "out of reach", "-"]
    } else if any row in rows { row[4] == "over the cap" } {
      result[2..] == ["-", "-", "over the cap", "-"]
    } else {
      overall_findings(set.timers, range, cap, target) returns cells and result[2..] == cells
    }
  }

  var row: Row = ["{set}", "{range}"]
  if any_says(rows, "out of reach") {
    row.append(["-", "-", "out of reach", "-"])
  } else if any_says(rows, "over the cap") {
    row.append(["-", "-", "over the cap", "-"])
  } else {
    row.append(overall_findings(set.timers, range, cap, target))
  }

  row
}

fn with_overall_rows(
  groups: [List<Row>],
  sets: [TimerSet],
  range: ScaleRange,
  cap: Period,
  target: Level,
) -> List<List<Row>> {
  require groups.size == sets.size
  claim if succeeds {
    result.size == sets.size and every at, set in sets {
      overall_row(set, groups[at], range, cap, target) returns last
        and result[at] == groups[at] + [last]
    }
  }

  List.filled_by(
    sets.size,
    at => groups[at] + [overall_row(sets[at], groups[at], range, cap, target)],
  )
}

const headings: Row = ["set", "scale", "horizon", "with no slack", "least slack", "with that slack"]

fn laid_out(groups: [List<Row>]) -> Text {
  var rows: List<Row> = [headings]
  for group in groups { rows.extend(group) }
  unicode.format_table(rows, [])
}

pub fn least_slacks(
  sets: [TimerSet],
  scales: ScaleRange,
  cap: Period,
  target: Level,
  has_overall: Bool = false,
) -> Text {
  claim if succeeds {
    rows_by_set(sets, reported_scales(scales), cap, target) returns rows
      and if has_overall {
        with_overall_rows(rows, sets, scales, cap, target) returns more
          and result.ends_with(laid_out(more))
      } else {
        result.ends_with(laid_out(rows))
      }
  }

  // Only the option makes it try every scale.
  claim if not has_overall { overall.least_slack never called }

  var groups = rows_by_set(sets, reported_scales(scales), cap, target)
  if has_overall {
    groups = with_overall_rows(groups, sets, scales, cap, target)
  }

  "target {rates.level_text(target)} wakeups/s, horizon cap {time_text(cap)}\n{laid_out(groups)}"
}
