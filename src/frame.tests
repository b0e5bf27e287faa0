import ./axes { ScaleRange, SlackRange }
import ./samples { plain }

fn tick_list(low: Int, high: Int, extent: Extent) -> Text {
  ticks(low, high, extent, 40, value => "{value}")
    .map(tick => "{tick.label}@{tick.offset}")
    .join(" ")
}

test "ticks are at round values, on the pixels that have them" {
  expect tick_list(0, 100, 101) == "0@0 50@50 100@100"
  expect tick_list(15, 65, 201) == "20@20 30@60 40@100 50@140 60@180"
  expect tick_list(0, 2, 401) == "0@0 1@200 2@400"
}

test "an axis with no room for a round value labels its low end" {
  expect tick_list(7, 7, 400) == "7@0"
  expect tick_list(11, 19, 2) == "11@0"
  expect tick_list(1, Int.max_value(), 2) == "1@0"
}

test "a title that doesn't fit is cut" {
  expect shortened("4ms,6ms", 7 * font.advance) == "4ms,6ms"
  expect shortened("4ms,6ms", 7 * font.advance - 1) == "4ms,.."
}

// With these short labels, the frame adds 110 pixels to the panel's width.
fn frame_for(width: Extent, set_count: Int) -> Frame {
  scales = ScaleRange { low: 1, high: 1 }
  slacks = SlackRange { low: 0, high: 0 }
  Frame.new(Grid { scales, slacks, width, height: 2, cap: 1 }, set_count)
}

test "a title gets its set's place only if it doesn't fit, and dots only if it still doesn't" {
  set = TimerSet { timers: plain([4, 6]) }
  expect frame_for(70, 2).title(2, set) == "periods 4ns,6ns"
  expect frame_for(69, 2).title(2, set) == "set 2: 4ns,6ns"
  expect frame_for(58, 2).title(2, set) == "set 2: 4ns,6ns"
  expect frame_for(57, 2).title(2, set) == "set 2: 4ns,.."
  expect frame_for(69, 10).title(10, set) == "set 10: 4ns,.."
}

test "a set's number is never cut, and its title stays within the frame" {
  width = each(2..60)
  place = each(1, 9, 10, 99, 100, 1000, 123_456)
  border = frame_for(width, place)
  title = border.title(place, TimerSet { timers: plain([4, 6, 10]) })
  expect title.starts_with("set {place}:") and title.ends_with("..")
  expect text_width(title) <= border.left + width + border.right
}
