import ./axes { ScaleRange, SlackRange }
import ./notation { TimerSet }
import ./palette { Levels, Spread }
import ./samples { plain }

// Draws timers of 4 ms and 6 ms, with slack from 0 to 9 ms, at scales 1, 2 and 3. The last of those
// is over the cap. Each pixel becomes a letter: t for the target, c for a contour, / for hatching,
// or the number of its band.
fn sketch(target: Level) -> List<Text> {
  grid = Grid {
    scales: ScaleRange { low: 1, high: 3 },
    slacks: SlackRange { low: 0, high: 9_000_000 },
    width: 3,
    height: 10,
    cap: 24_000_000,
  }

  map = sweep.simulate_set(TimerSet { timers: plain([4_000_000, 6_000_000]) }, grid)
  colors = Palette {
    levels: Levels { rising: [250] },
    spread: Spread { lowest: 80.0, highest: 340.0 },
  }

  List.filled_by(3, column => {
    List
      .filled_by(10, row => {
        color = pixel_color(map, grid, colors, target, column, row)
        if color == hatch_color(column, 9 - row) { return "/" }
        if color == target_color { return "t" }
        shade = colors.shade_of(map.rate_at(column, row) else panic("it isn't hatched"))
        if color == colors.color(shade) { return "{shade.band}" }
        if color == contour_color(colors.color(shade)) { "c" } else { "?" }
      })
      .join("")
  })
}

// From no slack up, the rates are 333 333 250 250 167 167 125 125 83 83 at scale 1, and
// 167 167 167 167 125 125 125 125 83 83 at scale 2.
test "a contour runs along the lower side of its level" {
  expect sketch(1000) == ["11c0000000", "cc00000000", "//////////"]
}

test "the target's line is on the pixels that just reach it" {
  expect sketch(100) == ["11c00000t0", "cc000000t0", "//////////"]
  expect sketch(250) == ["11t0000000", "tt00000000", "//////////"]
}
