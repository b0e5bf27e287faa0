import big { Integer }
import ./model
import ./samples {
  CapUpTo200, MillionsUpTo600, PeriodUpTo9, SmallTimer, Thousandths500To2000, horizon_of, plain,
  small, small_cap,
}

fn scales_text(range: Str) -> Text {
  scales = reported_scales(ScaleRange.read(range) else panic("it's a range"))
  scales.map(scale => axes.scale_text(scale)).join(" ")
}

test scales_text {
  "0.5..2"       => "0.5 1 2"
  "0.999..1.001" => "0.999 1 1.001"
  "1.5..2"       => "1.5 2"
  "0.25..0.5"    => "0.25 0.5"
  "1..2"         => "1 2"
  "0.5..1"       => "0.5 1"
  "1..1"         => "1"
  "3..3"         => "3"
}

type Quarters = Int where 2 <= it <= 8

// The cells of a row, as they're read back from the printed table.
data PrintedRow {
  set: Text,
  scale: Text,
  horizon: Text,
  with_no_slack: Text,
  least_slack: Text,
  with_that_slack: Text,
}

fn read_row(line: Str) -> PrintedRow {
  cells = line.split_text("  ")
    .filter_map(cell => if cell.is_blank() { none } else { some(Text(cell.trim())) })
  [set, scale, horizon, with_no_slack, least_slack, with_that_slack] =
    cells else panic("a row has six cells")
  PrintedRow { set, scale, horizon, with_no_slack, least_slack, with_that_slack }
}

// The rows come after the target's line and the headings.
fn read_rows(text: Str) -> List<PrintedRow> { text.lines()[2..].map(line => read_row(line)) }

fn is_about(cell: Str, repeat: model.Repeat) -> Bool {
  cell.cut('/').0.to_float() is some(rate)
    and (rate - F64(repeat.wakeups) * 1e9 / F64(repeat.length)).abs() < 0.001
}

test "the printed table agrees with trying each slack in turn" (
  a: PeriodUpTo9,
  b: PeriodUpTo9,
  quarters: Quarters,
  cap: CapUpTo200,
  millions: MillionsUpTo600,
) {
  scale: Scale = axes.Thousandths.units(250 * quarters)
  set = TimerSet { timers: plain([a, b]) }
  text = table_text([set], ScaleRange { low: scale, high: scale }, cap, Level(millions * 1_000_000))
  [row] = read_rows(text) else panic("one scale has one row")
  expect row.set == "{a}ns,{b}ns"
  expect row.scale.to_float() == F64(quarters) / 4.0

  timers = plain([(a * quarters + 2) / 4, (b * quarters + 2) / 4])
  var horizon = 1
  while timers.any(timer => horizon % timer.period != 0) { horizon += 1 }
  expect row.horizon == "{horizon}ns"
  if horizon > cap {
    expect row.least_slack == "over the cap"
    expect row.with_no_slack == "-" and row.with_that_slack == "-"
    return
  }

  least = model.least_slack(timers, millions) else panic("they have no limits")
  expect is_about(row.with_no_slack, model.repeat_of(timers, 0))
  expect row.least_slack == if least == 0 { "0" } else { "{least}ns" }
  expect is_about(row.with_that_slack, model.repeat_of(timers, least))
}

test "with offsets and limits, a row agrees with trying each slack in turn, even if none is enough" (
  drawn: [SmallTimer; 3],
  millions: MillionsUpTo600,
) {
  timers = small(drawn)
  found = findings_for(timers, small_cap, Level(millions * 1_000_000))
  expect is_about(found.with_no_slack, model.repeat_of(timers, 0))
  if model.least_slack(timers, millions) is some(least) {
    expect found.verdict.text() == if least == 0 { "0" } else { "{least}ns" }
    expect is_about(found.with_that_slack, model.repeat_of(timers, least))
  } else {
    most = model.most_useful_slack(timers) else panic("only a limit puts it out of reach")
    expect found.verdict.text() == "out of reach"
    expect found.with_that_slack.strip_prefix("at best ") is some(best)
      and is_about(best, model.repeat_of(timers, most))
  }
}

type Steps = Int where 0 <= it <= 12
type ShortLimit = Int where 0 <= it <= 400
type LongPeriod = Int where 300 <= it <= 1500
type Thousands = Int where 300 <= it <= 4000

// The rows with --overall, for a range of scales that's given in thousandths.
fn rows_of(set: TimerSet, low: Int, high: Int, cap: Period, target: Level) -> List<PrintedRow> {
  range = ScaleRange { low: axes.Thousandths.units(low), high: axes.Thousandths.units(high) }
  read_rows(table_text([set], range, cap, target, true))
}

fn PrintedRow.is_refusal(self) -> Bool { @least_slack is "out of reach" | "over the cap" }

// Rounding makes these timers' horizon, and their best rate, jump about from scale to scale.
test "an overall row's refusal can always be seen in another row, or at the scale that it names" (
  period: LongPeriod,
  limits: [ShortLimit; 2],
  low: Thousandths500To2000,
  more: Steps,
  thousands: Thousands,
) {
  set = TimerSet {
    timers: [Timer { period, limit: limits[0] }, Timer { period: 2 * period, limit: limits[1] }],
  }

  cap = each(10_000, max_nanos)
  target = Level(thousands * 1000)
  rows = rows_of(set, low, low + more, cap, target)
  last = rows[rows.size - 1]
  expect last.with_no_slack == "-"
  is_explained = rows[..rows.size - 1].any(row => row.is_refusal())
  if is_explained or not last.is_refusal() {
    expect last.horizon == "-" and last.with_that_slack == "-"
    return
  }

  alone = List.filled_by(more + 1, at => rows_of(set, low + at, low + at, cap, target)[0])
  highest = alone.last_where(row => row.least_slack == last.least_slack)
    else panic("some scale gets that verdict")
  expect last.horizon == highest.horizon and last.with_that_slack == "at scale {highest.scale}"
}

fn power_of_ten(exponent: Size) -> Integer { Integer.from_int(10).pow(exponent) }

// The rate times 10^places.
fn units_of(rate: Rate, places: Size, rounding: Round) -> Integer {
  Integer.from_int(rate.wakeups)
      .mul(power_of_ten(9 + places))
      .div_rounded(Integer.from_i128(rate.length()), rounding)
    else panic("a length isn't 0")
}

fn is_above(units: Integer, places: Size, target: Level) -> Bool {
  units.mul_int(1_000_000).compare(power_of_ten(places).mul_int(target.units)) > 0
}

fn expect_true_to_target(cell: Str, rate: Rate, target: Level) {
  (whole, fraction) = cell.trim_prefix("at best ").trim_suffix("/s").cut('.')
  places = fraction?.size else 0
  units = Integer.parse_decimal("{whole}{fraction else ""}") else panic("it's a number")
  expect is_above(units, places, target) != rate.is_at_most(target)

  // Any decimals beyond the usual ones are rightly rounded, and none of them could be spared.
  var usual = 3
  while units_of(rate, usual, :floor).compare(power_of_ten(3)) < 0 { usual += 1 }
  if places > usual { expect units == units_of(rate, places, :half_up) }
  for fewer in usual + 1..places {
    expect is_above(units_of(rate, fewer, :half_up), fewer, target) == rate.is_at_most(target)
  }
}

type StretchUpToBillion = Int where 1 <= it <= 1_000_000_000
type TargetPlaces = Int where 0 <= it <= 6

test "each rate reads as above the target exactly when it is, however near they are" (
  drawn: [SmallTimer; 2],
  stretch: StretchUpToBillion,
  places: TargetPlaces,
) {
  timers = drawn.map(one => one.timer(stretch))
  horizon = horizon_of(timers)
  near = units_of(rates.rate_with(timers, horizon, each(0, max_nanos)), places, :floor)
  units = (near.to_int() else panic("it's at most 10^15")) + each(0, 1)
  target: Level = rates.Millionths.units(max(units, 1) * 10.pow(6 - places))

  found = findings_for(timers, max_nanos, target)
  slack = rates.least_slack(timers, horizon, target) else max_nanos
  expect_true_to_target(found.with_no_slack, rates.rate_with(timers, horizon, 0), target)
  expect_true_to_target(found.with_that_slack, rates.rate_with(timers, horizon, slack), target)
}
