// How times and timer sets are written, on the command line and in the output.
import ./timers { Nanos, Period, Timer }

// From the largest down, with the power of ten that turns each into nanoseconds.
table Unit | places: Int {
  s        | 9
  ms       | 6
  us       | 3
  ns       | 0
}

// Reads a time such as 2.5ms. A bare number is in nanoseconds, and a part of one is refused.
pub fn read_time(text: Str) -> Nanos? {
  number_end = text.skip(0, ascii_set("0123456789."))
  unit = if number_end == text.size { Unit.ns } else { try Unit.from_name(text[number_end..]) }
  (whole, fraction) = text[..number_end].cut('.')
  if whole.is_empty() or fraction == "" { return none }

  var digits = Text(fraction else "")
  while digits.ends_with("0") { _ = digits.pop() }
  if digits.size > unit.places { return none }
  Nanos.of(try "{whole}{digits.pad_end(unit.places, '0')}".to_int())
}

// Writes a time exactly, in the largest unit that it has a whole one of.
pub fn time_text(time: Nanos) -> Text {
  unit = Unit.all.first_where(unit => time >= 10.pow(unit.places)) else return "0"
  size = 10.pow(unit.places)
  number = "{time / size}.{(time % size).zero_pad(unit.places)}"
  "{number.without_trailing_zeros()}{unit.name}"
}

// Reads items that are separated by commas. It returns none if any of them is wrong.
pub fn read_list<T>(text: Str, read_item: fn(Str) -> T?) -> List<T>? {
  var items = List<T>()
  for item in text.split(',') { items.push(try read_item(item.trim())) }
  items
}

// Reads PERIOD+OFFSET~LIMIT, of which only the period is needed.
fn read_timer(text: Str) -> Timer? {
  (timing, limit_text) = text.cut('~')
  (period_text, offset_text) = timing.cut('+')
  period = try Period.of(try read_time(period_text))
  offset = try read_time(offset_text else "0")
  limit = if limit_text is some(given) { some(try read_time(given)) } else { none }
  if offset < period { Timer { period, offset, limit } } else { none }
}

fn timer_text(timer: Timer) -> Text {
  var text = time_text(timer.period)
  if timer.offset > 0 { text.add("+{time_text(timer.offset)}") }
  if timer.limit is some(limit) { text.add("~{time_text(limit)}") }
  text
}

pub data TimerSet { timers: List<Timer> } where timers.size > 0

pub TimerSet is Shown {
  fn text(self) -> Text { @timers.map(timer => timer_text(timer)).join(",") }
}

pub TimerSet is FromText {
  misfit = "must be periods such as 4ms,10ms~1ms,25ms+3ms~0, each written PERIOD, PERIOD+OFFSET, PERIOD~LIMIT or PERIOD+OFFSET~LIMIT, in whole nanoseconds up to 10^18, with 0 <= OFFSET < PERIOD"

  fn read(text: Str) -> TimerSet? {
    TimerSet { timers: try read_list(text, item => read_timer(item)) }
  }
}

// The longest horizon that's simulated.
pub data Cap { horizon: Period }

pub Cap is Shown {
  fn text(self) -> Text { time_text(@horizon) }
}

pub Cap is FromText {
  misfit = "must be a time such as 60s, in whole nanoseconds from 1 to 10^18"

  fn read(text: Str) -> Cap? { Cap { horizon: try Period.of(try read_time(text)) } }
}
