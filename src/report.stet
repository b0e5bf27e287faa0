// The table of least slacks that the command prints.
import unicode
import ./axes { Scale, ScaleRange }
import ./notation { TimerSet, time_text }
import ./overall { Overall }
import ./rates { Level, Rate }
import ./rounding
import ./timers { Nanos, Period, Timer, horizon_within, least_common_multiple, max_nanos }
import ./verdicts { Verdict }

const headings: List<Text> = [
  "set", "scale", "horizon", "with no slack", "least slack", "with that slack",
]

// What a row says about its set and scale. A cell with nothing to say has a dash.
data Findings {
  horizon: Text = "-",
  with_no_slack: Text = "-",
  verdict: Verdict,
  with_that_slack: Text = "-",
}

data Row { set: Text, scale: Text, findings: Findings }

// The ends of the range, and scale 1 if that lies between.
fn reported_scales(range: ScaleRange) -> List<Scale> {
  claim every scale: Scale {
    result.has(scale)
      == (scale == range.low
        or scale == range.high
        or (scale == 1 and range.low <= 1 <= range.high))
  }

  // No row is about a scale that the map leaves out, and none is repeated.
  claim every scale in result { range.low <= scale <= range.high }
  claim every at in 1..result.size { result[at - 1] < result[at] }

  var scales: List<Scale> = [range.low]
  if range.low < 1 < range.high { scales.push(1) }
  if range.low < range.high { scales.push(range.high) }
  scales
}

fn rate_text(rate: Rate, target: Level) -> Text { "{rounding.per_second_text(rate, target)}/s" }

// Says how long a horizon is, however far it's over the cap.
fn horizon_text(timers: [Timer]) -> Text {
  if horizon_within(timers, max_nanos) is some(horizon) { return time_text(horizon) }
  if least_common_multiple(timers) is some(multiple) { "{multiple}ns" } else { "2^128ns or more" }
}

spec fn says_rate(cell: Str, timers: [Timer], slack: Nanos, target: Level) -> Bool {
  any rate: Rate {
    rates.is_long_run_rate(rate, timers, slack) and cell == rate_text(rate, target)
  }
}

fn best_rate_text(rate: Rate, target: Level) -> Text { "at best {rate_text(rate, target)}" }

// True if the findings give these timers' least slack, and their rate with it.
spec fn says_least_slack(found: Findings, timers: [Timer], target: Level) -> Bool {
  found.verdict is :slack(least)
    and rates.is_least_slack(least, timers, target)
    and says_rate(found.with_that_slack, timers, least, target)
}

// True if the findings say that no slack is enough, and give the rate with the most slack.
spec fn says_out_of_reach(found: Findings, timers: [Timer], target: Level) -> Bool {
  found.verdict is :out_of_reach and any best: Rate {
    rates.is_long_run_rate(best, timers, max_nanos)
      and found.with_that_slack == best_rate_text(best, target)
  }
}

// The findings for one scale. The timers have been scaled already.
fn findings_for(timers: [Timer], cap: Period, target: Level) -> Findings {
  require timers.size > 0
  claim result.horizon == horizon_text(timers)
  claim if horizon_within(timers, cap) is some(horizon) {
    result.horizon == time_text(horizon)
      and says_rate(result.with_no_slack, timers, 0, target)
      and if rates.is_out_of_reach(timers, target) {
        says_out_of_reach(result, timers, target)
      } else {
        says_least_slack(result, timers, target)
      }
  } else {
    result.verdict is :over_cap
  }

  horizon = horizon_within(timers, cap)
    else return Findings { horizon: horizon_text(timers), verdict: :over_cap }

  (verdict, with_that_slack) = match rates.least_slack(timers, horizon, target) {
    some(least) =>
      (Verdict.slack(least), rate_text(rates.rate_with(timers, horizon, least), target))
    none =>
      (Verdict.out_of_reach, best_rate_text(rates.rate_with(timers, horizon, max_nanos), target))
  }

  with_no_slack = rate_text(rates.rate_with(timers, horizon, 0), target)
  Findings { horizon: time_text(horizon), with_no_slack, verdict, with_that_slack }
}

fn row_for(set: TimerSet, scale: Scale, cap: Period, target: Level) -> Row {
  claim if succeeds {
    result.set == "{set}"
      and result.scale == axes.scale_text(scale)
      and axes.scaled(set.timers, scale) returns timers
      and result.findings == findings_for(timers, cap, target)
  }

  findings = findings_for(axes.scaled(set.timers, scale), cap, target)
  Row { set: "{set}", scale: axes.scale_text(scale), findings }
}

fn rows_by_set(sets: [TimerSet], scales: [Scale], cap: Period, target: Level) -> List<List<Row>> {
  claim if succeeds {
    result.size == sets.size and every i, set in sets {
      result[i].size == scales.size
        and every j, scale in scales { result[i][j] == row_for(set, scale, cap, target) }
    }
  }

  sets.map(set => scales.map(scale => row_for(set, scale, cap, target)))
}

fn blame_text(scale: Scale) -> Text { "at scale {axes.scale_text(scale)}" }

// The overall row's findings, if no other row shows a reason to refuse.
fn overall_findings(timers: [Timer], range: ScaleRange, cap: Period, target: Level) -> Findings {
  require timers.size > 0
  claim if succeeds {
    overall.least_slack(timers, range, cap, target) returns found
      and result.verdict == found.verdict
      and result.with_no_slack == "-"
      and if found.blamed is some(scale) {
        result.with_that_slack == blame_text(scale)
      } else {
        result.horizon == "-" and result.with_that_slack == "-"
      }
  }

  // A row for the scale that's named would have the same horizon and the same verdict.
  claim if succeeds
      and overall.least_slack(timers, range, cap, target) returns found
      and found.blamed is some(scale)
      and axes.scaled(timers, scale) returns scaled
      and findings_for(scaled, cap, target) returns alone {
    result.horizon == alone.horizon and result.verdict == alone.verdict
  }

  Overall { verdict, blamed } = overall.least_slack(timers, range, cap, target)
  scale = blamed else return Findings { verdict }
  horizon = horizon_text(axes.scaled(timers, scale))
  Findings { horizon, verdict, with_that_slack: blame_text(scale) }
}

// True if the findings have this verdict, and dashes for the rest.
spec fn says_only(found: Findings, verdict: Verdict) -> Bool {
  found.verdict == verdict
    and found.horizon == "-"
    and found.with_no_slack == "-"
    and found.with_that_slack == "-"
}

fn any_says(rows: [Row], verdict: Verdict) -> Bool {
  rows.any(row => row.findings.verdict == verdict)
}

// The row that follows a set's others.
fn overall_row(set: TimerSet, rows: [Row], range: ScaleRange, cap: Period, target: Level) -> Row {
  claim if succeeds { result.set == "{set}" and result.scale == "{range}" }
  claim if succeeds {
    if any row in rows { row.findings.verdict is :out_of_reach } {
      says_only(result.findings, :out_of_reach)
    } else if any row in rows { row.findings.verdict is :over_cap } {
      says_only(result.findings, :over_cap)
    } else {
      overall_findings(set.timers, range, cap, target) returns found and result.findings == found
    }
  }

  findings = if any_says(rows, :out_of_reach) {
    Findings { verdict: :out_of_reach }
  } else if any_says(rows, :over_cap) {
    Findings { verdict: :over_cap }
  } else {
    overall_findings(set.timers, range, cap, target)
  }

  Row { set: "{set}", scale: "{range}", findings }
}

fn with_overall_rows(
  groups: [List<Row>],
  sets: [TimerSet],
  range: ScaleRange,
  cap: Period,
  target: Level,
) -> List<List<Row>> {
  require groups.size == sets.size
  claim if succeeds {
    result.size == sets.size and every at, set in sets {
      overall_row(set, groups[at], range, cap, target) returns last
        and result[at] == groups[at] + [last]
    }
  }

  List.filled_by(
    sets.size,
    at => groups[at] + [overall_row(sets[at], groups[at], range, cap, target)],
  )
}

// True if this is the text that a line of cells has under this heading.
spec fn is_under(heading: Str, text: Str, cells: [Text]) -> Bool {
  any at, name in headings { name == heading and at < cells.size and cells[at] == text }
}

fn Row.cells(self) -> List<Text> {
  claim result.size == headings.size
    and is_under("set", @set, result)
    and is_under("scale", @scale, result)
    and is_under("horizon", @findings.horizon, result)
    and is_under("with no slack", @findings.with_no_slack, result)
    and is_under("with that slack", @findings.with_that_slack, result)
  claim match @findings.verdict {
    :slack(least) => is_under("least slack", time_text(least), result)
    :over_cap => is_under("least slack", "over the cap", result)
    :out_of_reach => is_under("least slack", "out of reach", result)
  }

  Findings { horizon, with_no_slack, verdict, with_that_slack } = @findings
  [@set, @scale, horizon, with_no_slack, verdict.text(), with_that_slack]
}

fn laid_out(groups: [List<Row>]) -> Text {
  var lines: List<List<Text>> = [headings]
  for group in groups {
    for row in group { lines.push(row.cells()) }
  }

  unicode.format_table(lines, [])
}

// All that the command prints.
pub fn table_text(
  sets: [TimerSet],
  scales: ScaleRange,
  cap: Period,
  target: Level,
  has_overall: Bool = false,
) -> Text {
  claim if succeeds {
    rows_by_set(sets, reported_scales(scales), cap, target) returns rows
      and if has_overall {
        with_overall_rows(rows, sets, scales, cap, target) returns more
          and result.ends_with(laid_out(more))
      } else {
        result.ends_with(laid_out(rows))
      }
  }

  // Only the option makes it try every scale.
  claim if not has_overall { overall.least_slack never called }

  var groups = rows_by_set(sets, reported_scales(scales), cap, target)
  if has_overall {
    groups = with_overall_rows(groups, sets, scales, cap, target)
  }

  "target {rates.level_text(target)} wakeups/s, horizon cap {time_text(cap)}\n{laid_out(groups)}"
}
