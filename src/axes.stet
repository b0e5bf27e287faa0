// The two ranges that a map covers, and what a scale does to a set's timers.
import ./notation
import ./timers { Nanos, Period, Timer }

// Scales are whole thousandths, so a period of whole microseconds is never rounded. Rounding can
// turn a short horizon into a very long one.
pub type Thousandths = Decimal(3)
pub type Scale = Thousandths where it > 0

pub data ScaleRange { low: Scale, high: Scale } where low <= high
pub data SlackRange { low: Nanos, high: Nanos } where low <= high

// How many pixels there are along an axis.
pub type Extent = Int where 2 <= it <= 4096

// True if `whole` is the whole number nearest to numerator / denominator, with a half going up.
pub spec fn is_nearest(whole: Int, numerator: Int, denominator: Int) -> Bool {
  -denominator < 2 * (whole * denominator - numerator) <= denominator
}

// True if `value` is as near as a whole number can be to index / (extent - 1) of the way from low
// to high.
pub spec fn is_at_pixel(value: Int, low: Int, high: Int, extent: Int, index: Int) -> Bool {
  is_nearest(value - low, (high - low) * index, extent - 1)
}

// The number that's nearest to pixel `index`, when `extent` pixels run evenly from low to high.
fn spread(low: Int, high: Int, extent: Extent, index: Int) -> Int {
  require 0 <= low <= high, 0 <= index < extent
  claim is_at_pixel(result, low, high, extent, index)
  claim low <= result <= high
  claim if index == 0 { result == low }
  claim if index == extent - 1 { result == high }

  low + ((high - low).mul_div(index, extent - 1, :half_up) else panic("a share of an Int fits"))
}

pub fn ScaleRange.at(self, extent: Extent, index: Int) -> Scale {
  require 0 <= index < extent
  claim never panics
  claim is_at_pixel(result.units, @low.units, @high.units, extent, index)

  Thousandths.units(spread(@low.units, @high.units, extent, index))
}

pub fn SlackRange.at(self, extent: Extent, index: Int) -> Nanos {
  require 0 <= index < extent
  claim never panics
  claim is_at_pixel(result, @low, @high, extent, index)

  spread(@low, @high, extent, index)
}

pub fn scale_text(scale: Scale) -> Text { scale.text().without_trailing_zeros() }

pub data PeriodOutOfRange { period: Period, scale: Scale }

pub PeriodOutOfRange is Shown {
  fn text(self) -> Text {
    "at scale {scale_text(@scale)}, a period of {notation.time_text(@period)} falls outside 1 to 10^18 ns"
  }
}

// True if the scale leaves each period at least half a nanosecond, and rounds none past 10^18.
pub spec fn all_in_range(timers: [Timer], scale: Scale) -> Bool {
  every timer in timers {
    500 <= timer.period * scale.units < 1000 * 1_000_000_000_000_000_000 + 500
  }
}

// True if the period and the offset are both scaled to the nearest nanosecond. An offset that gets
// to the period starts again from 0. The limit is never scaled.
spec fn is_scaled(after: Timer, before: Timer, scale: Scale) -> Bool {
  after.limit == before.limit
    and is_nearest(after.period, before.period * scale.units, 1000)
    and if is_nearest(after.period, before.offset * scale.units, 1000) {
      after.offset == 0
    } else {
      is_nearest(after.offset, before.offset * scale.units, 1000)
    }
}

// Returns none if the scale takes the period out of range.
fn scaled_period(period: Period, scale: Scale) -> Period? {
  Period.of(try period.mul_div(scale.units, 1000, :half_up))
}

fn scaled_timer(timer: Timer, scale: Scale) -> Timer {
  period = scaled_period(timer.period, scale)
    else fail PeriodOutOfRange { period: timer.period, scale }
  offset = timer.offset.mul_div(scale.units, 1000, :half_up) else panic("it's at most the period")
  Timer { ..timer, period, offset: if offset == period { 0 } else { offset } }
}

pub fn scaled(timers: [Timer], scale: Scale) -> List<Timer> {
  claim succeeds == all_in_range(timers, scale)
  claim if succeeds {
    result.size == timers.size and every at, timer in timers { is_scaled(result[at], timer, scale) }
  }

  timers.map(timer => scaled_timer(timer, scale))
}

fn check_scale(timers: [Timer], scale: Scale) {
  claim succeeds == all_in_range(timers, scale)

  if timers.first_where(timer => scaled_period(timer.period, scale) is none) is some(timer) {
    fail PeriodOutOfRange { period: timer.period, scale }
  }
}

// Fails if any scale in the range takes a period outside 1 to 10^18 ns. A period grows with the
// scale, so it's enough to try the two ends.
pub fn check_scales(timers: [Timer], range: ScaleRange) {
  claim succeeds == every scale: Scale {
    if range.low <= scale <= range.high { all_in_range(timers, scale) }
  }

  check_scale(timers, range.low)
  check_scale(timers, range.high)
}

fn read_ends<T: Ordered + Copy>(text: Str, read_end: fn(Str) -> T?) -> (T, T)? {
  // A third dot would be taken for a decimal point, so that 0.25...4 ended at 0.4.
  if text.contains("...") { return none }

  (before, after) = text.cut_text("..")
  low = try read_end(before)
  high = try read_end(try after)
  if low <= high { (low, high) } else { none }
}

pub ScaleRange is Shown {
  fn text(self) -> Text { "{scale_text(@low)}..{scale_text(@high)}" }
}

pub ScaleRange is FromText {
  misfit = "must be LOW..HIGH, such as 0.5..2, above 0 and with at most three decimals"

  fn read(text: Str) -> ScaleRange? {
    (low, high) = try read_ends(text, end => Scale.of(try Thousandths.read(end)))
    ScaleRange { low, high }
  }
}

pub SlackRange is Shown {
  fn text(self) -> Text { "{notation.time_text(@low)}..{notation.time_text(@high)}" }
}

pub SlackRange is FromText {
  misfit = "must be LOW..HIGH, such as 0..2.5ms, in whole nanoseconds up to 10^18"

  fn read(text: Str) -> SlackRange? {
    (low, high) = try read_ends(text, end => notation.read_time(end))
    SlackRange { low, high }
  }
}
