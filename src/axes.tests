import ./samples { plain, written }

test "a range is read from its two ends" {
  expect ScaleRange.read("0.5..2") == ScaleRange { low: 0.5, high: 2 }
  expect ScaleRange.read("1..1") == ScaleRange { low: 1, high: 1 }
  expect SlackRange.read("0..2.5us") == SlackRange { low: 0, high: 2500 }
  expect ScaleRange.read(each("1", "2..1", "0..1", "-1..1", "1..", "1..1.0005", "1..2..3", "1...2"))
    is none
  expect SlackRange.read(each("1ms", "1ms..1us", "..1ms", "0..0.5")) is none
}

// Where two dots stand side by side. Three in a row are two such places.
fn double_dots(text: Str) -> List<Int> {
  List.filled_by(text.size, at => at).filter(at => text[at..].starts_with(".."))
}

test "a range is accepted exactly when it splits in only one way, into two ends that are in order" {
  characters = ["0", "1", "5", "."]
  for size in 0..=7 {
    for code in 0..4.pow(size) {
      text = List.filled_by(size, at => Text(characters[code / 4.pow(at) % 4])).join("")
      var scales: ScaleRange? = none, slacks: SlackRange? = none
      if double_dots(text) is [at] {
        before = text[..at]
        after = text[at + 2..]
        if Thousandths.read(before) is some(low)
            and Thousandths.read(after) is some(high)
            and 0 < low <= high {
          scales = ScaleRange { low, high }
        }

        if notation.read_time(before) is some(low)
            and notation.read_time(after) is some(high)
            and low <= high {
          slacks = SlackRange { low, high }
        }
      }

      expect (text, ScaleRange.read(text), SlackRange.read(text)) == (text, scales, slacks)
    }
  }
}

test "pixels are spread evenly from one end to the other" {
  scales = ScaleRange { low: 1, high: 2 }
  expect List.filled_by(4, column => scale_text(scales.at(4, column)))
    == ["1", "1.333", "1.667", "2"]

  slacks = SlackRange { low: 10, high: 13 }
  expect List.filled_by(5, row => slacks.at(5, row)) == [10, 11, 12, 12, 13]
  expect SlackRange { low: 0, high: timers.max_nanos }.at(4096, 4095) == timers.max_nanos
}

test "a scaled period is rounded to the nearest nanosecond" {
  expect scaled(plain([4000, 6000]), 1.333) == plain([5332, 7998])
  expect scaled(plain([1, 3, 5, 10]), 0.5) == plain([1, 2, 3, 5])
  expect scaled(plain([10]), 1.04) == plain([10])
}

test "an offset is rounded as a period is, and is 0 if it then equals its period" {
  expect scaled(written("4000+1000,10+5,10+4"), 1.333) == written("5332+1333,13+7,13+5")
  expect scaled(written("10+4,10+9,20+5,20+14,20+15"), 0.1) == written("1,1,2+1,2+1,2")
}

test "a limit is never scaled" {
  expect scaled([Timer { period: 10, limit: 4 }], 2) == [Timer { period: 20, limit: 4 }]
}

test "a scale can't make a period vanish or overflow" {
  expect scaled(plain([5, 1]), 0.499) fails PeriodOutOfRange { period: 1, .. }
  expect scaled(plain([timers.max_nanos]), 1.001) fails PeriodOutOfRange { .. }
  expect scaled(plain([timers.max_nanos]), 1_000_000) fails PeriodOutOfRange { .. }
}
