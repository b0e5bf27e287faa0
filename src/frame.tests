fn tick_list(low: Int, high: Int, extent: Extent) -> Text {
  ticks(low, high, extent, 40, value => "{value}")
    .map(tick => "{tick.label}@{tick.offset}")
    .join(" ")
}

test "ticks are at round values, on the pixels that have them" {
  expect tick_list(0, 100, 101) == "0@0 50@50 100@100"
  expect tick_list(15, 65, 201) == "20@20 30@60 40@100 50@140 60@180"
  expect tick_list(0, 2, 401) == "0@0 1@200 2@400"
}

test "an axis with no room for a round value labels its low end" {
  expect tick_list(7, 7, 400) == "7@0"
  expect tick_list(11, 19, 2) == "11@0"
  expect tick_list(1, Int.max_value(), 2) == "1@0"
}

test "a title that doesn't fit is cut" {
  expect shortened("4ms,6ms", 7 * font.advance) == "4ms,6ms"
  expect shortened("4ms,6ms", 7 * font.advance - 1) == "4ms,.."
}
