fn per_second(wakeups: Int) -> Rate {
  Rate { wakeups, horizons: 1, horizon: rates.nanos_per_second }
}

fn brightness(color: Rgb) -> F32 { 0.2126 * color.r + 0.7152 * color.g + 0.0722 * color.b }

fn round_levels_text(lowest: F64, highest: F64) -> Text? {
  "{try Spread { lowest, highest }.round_levels()}"
}

test "levels may be given in any order" {
  expect Levels.read("100,0.5,100,20") == Levels { rising: [0.5, 20, 100] }
  expect Levels.read(each("", "0,1", "-1", "1,,2", "0.0000001")) is none
}

test "a rate that equals a level is in the band below it" {
  levels = Levels { rising: [100, 200] }
  expect [1, 100, 101, 200, 201].map(rate => levels.band_of(per_second(rate))) == [0, 0, 1, 1, 2]
}

test "automatic levels are round, and lie inside the spread" {
  expect round_levels_text(40.0, 640.0) == "50,70,100,120,150,200,300,400,500"
  expect round_levels_text(1e9, 1e9) == "1000000000"
  expect round_levels_text(1e-9, 1e-8) is none
}

test "a higher rate is always brighter" {
  palette = Palette {
    levels: Levels { rising: [10, 11, 300] },
    spread: Spread { lowest: 1.0, highest: 1000.0 },
  }

  colors = List.filled_by(1000, i => palette.color(palette.shade_of(per_second(i + 1))))
  for i in 1..colors.size { expect brightness(colors[i - 1]) < brightness(colors[i]) }
}

test "a picture of a single rate still gets a shade" {
  palette = Palette {
    levels: Levels { rising: [10] },
    spread: Spread { lowest: 10.0, highest: 10.0 },
  }

  expect palette.shade_of(per_second(10)) == Shade { band: 0, within: 1.0 }
}
