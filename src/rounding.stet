// How many decimals a printed rate gets.
import big { Integer }
import ./rates { Level, Millionths, Rate }

// The wakeups per second, to the nearest of so many decimals, with a half going up.
fn exactly_rounded(rate: Rate, places: Size) -> Text {
  units = Integer.from_int(rate.wakeups)
      .mul_int(rates.nanos_per_second)
      .mul(Integer.from_int(10).pow(places))
      .div_rounded(Integer.from_i128(rate.length()), :half_up)
    else panic("a length isn't 0")

  digits = units.decimal().pad_start(places + 1, '0')
  "{digits[..digits.size - places]}.{digits[digits.size - places..]}".without_trailing_zeros()
}

// The number has no trailing zeros, so any decimals beyond a level's six add something to it.
fn reads_as_above(number: Str, target: Level) -> Bool {
  head = number.first_bytes(number.find_or_end('.') + 1 + Millionths.places)
  millionths = Millionths.read(head) else panic("a rate is at most 10^9")
  millionths > target or (millionths == target and head.size < number.size)
}

pub fn per_second_text(rate: Rate, target: Level) -> Text {
  claim reads_as_above(result, target) == rates.is_above(rate, target)

  // A low rate gets more decimals, so that one wakeup in a long horizon never reads as 0.
  var per_second = rate.per_second(), places: Size = 3
  while per_second * 10.0.powi(places) < 1000 { places += 1 }
  var number = per_second.to_fixed(places).without_trailing_zeros()

  // So does one that rounding took to the wrong side of the target. That can call for more digits
  // than a float has.
  while reads_as_above(number, target) == rate.is_at_most(target) {
    places += 1
    number = exactly_rounded(rate, places)
  }

  number
}
