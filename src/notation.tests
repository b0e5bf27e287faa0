import ./samples { plain }

test "a time is read exactly, in any unit" {
  expect read_time("16666667") == 16_666_667
  expect read_time("7ns") == 7
  expect read_time("2.5us") == 2500
  expect read_time("16.666667ms") == 16_666_667
  expect read_time("1.0000000010s") == 1_000_000_001
  expect read_time("3.0") == 3
  expect read_time("0") == 0
  expect read_time("1000000000s") == timers.max_nanos
}

test "anything but a whole number of nanoseconds is refused" {
  expect read_time(
    each("", "ms", "1.5", "0.0001us", "-1ms", "+1", "1.ms", ".5ms", "1.2.3s", "1.0.0s")
  ) is none
  expect read_time(
    each("1 ms", "1min", "1e3", "5µs", "1000000000.000000001s", "99999999999999999999")
  ) is none
}

test "a time is written in its largest unit" {
  expect time_text(0) == "0"
  expect time_text(100) == "100ns"
  expect time_text(1000) == "1us"
  expect time_text(16_666_667) == "16.666667ms"
  expect time_text(60_050_000_000) == "60.05s"
}

test "a time reads back as it was written" (time: Nanos) {
  expect read_time(time_text(time)) == time
}

test "no digit of a time is lost or moved, wherever it stands" {
  for high in 0..18 {
    for low in 0..=high {
      time = 7 * 10.pow(high) + 2 * 10.pow(low)
      expect read_time(time_text(time)) == time
    }
  }
}

test "a set is a list of timers" {
  expect TimerSet.read("4ms, 2500us") == TimerSet { timers: plain([4_000_000, 2_500_000]) }
  expect "{TimerSet { timers: plain([4_000_000, 2_500_000]) }}" == "4ms,2.5ms"
  expect TimerSet.read(each("", "4ms,", "4ms,0", "4ms;5ms")) is none
}

test "a timer may have an offset, which isn't written if it's 0" {
  expect read_timer("25ms+3000us") == Timer { period: 25_000_000, offset: 3_000_000 }
  expect "{TimerSet.read("10000us+0,10000000+1, 10+9") else panic("it's a set")}"
    == "10ms,10ms+1ns,10ns+9ns"
  expect read_timer(each("10+10", "10+11", "0+0", "10+", "+1", "10++1", "10+1+2", "10+-1", "10 +1"))
    is none
}

test "a timer may have a limit, which is written even if it's 0" {
  expect read_timer("25ms+3ms~1s")
    == Timer { period: 25_000_000, offset: 3_000_000, limit: 1_000_000_000 }
  expect "{TimerSet.read("4ms+0~0ms,10+1~2.50ms,1~1000000000s") else panic("it's a set")}"
    == "4ms~0,10ns+1ns~2.5ms,1ns~1000000000s"
  expect read_timer(each("10~1000000000.000000001s", "10~0.5", "10~-1", "10+10~1", "10~ 1")) is none
}

test "a timer with an empty, repeated or misplaced part is refused" {
  characters = ["2", "1", "+", "~"]
  for size in 0..=6 {
    for code in 0..4.pow(size) {
      text = List.filled_by(size, at => Text(characters[code / 4.pow(at) % 4])).join("")
      signs = text.replace("1", "").replace("2", "")
      parts = text.replace("~", "+").split('+').map(part => part.to_int())
      is_timer = signs is "" | "+" | "~" | "+~"
        and parts.all(part => part is not none)
        and (not signs.starts_with("+") or (parts[1] else 0) < (parts[0] else 0))
      expect (text, read_timer(text) is not none) == (text, is_timer)
    }
  }
}

test "a timer reads back as it was written" (timer: Timer) {
  expect read_timer(timer_text(timer)) == timer
}
