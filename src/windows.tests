import ./samples { written }

type Small = Int where 1 <= it <= 200
type Start = Int where 0 <= it <= 500

fn count_by_visiting(windows: Windows, timer: Timer, most: Nanos) -> Int {
  for index in 0..most {
    start = windows.start + index * windows.stride
    for time in start..start + windows.width {
      if time % timer.period == timer.offset { return index }
    }
  }

  most
}

// The windows are 1..3, 11..13 and so on, and the timer is due at 0, 23, 46, 69 and 92.
expect Windows { start: 1, stride: 10, width: 2 }.count_empty(written("23")[0], 100) == 9
expect Windows { start: 1, stride: 10, width: 2 }.count_empty(written("23")[0], 4) == 4

// This one is only ever due between the windows.
expect Windows { start: 1, stride: 10, width: 2 }.count_empty(written("15")[0], 100) == 100

test "counting the empty windows agrees with visiting each in turn" (
  start: Start,
  stride: Small,
  width: Small,
  period: Small,
  offset: Start,
  most: Start,
) {
  windows = Windows { start, stride, width: min(each(1, 2, 5, width), stride) }
  timer = Timer { period, offset: offset % period }
  expect windows.count_empty(timer, most) == count_by_visiting(windows, timer, most)
}

test "passing any number of empty windows takes no time" {
  windows = Windows { start: 1, stride: max_nanos - 1, width: 1 }
  expect windows.count_empty(Timer { period: max_nanos, offset: 2 }, max_nanos) == max_nanos - 1
}
