// How many decimals a printed rate gets.
import big { Integer }
import ./rates { Level, Millionths, Rate }

// The wakeups per second, to the nearest of so many decimals, with a half going up.
fn exactly_rounded(rate: Rate, places: Size) -> Text {
  units = Integer.from_int(rate.wakeups)
      .mul_int(rates.nanos_per_second)
      .mul(Integer.from_int(10).pow(places))
      .div_rounded(Integer.from_i128(rate.length()), :half_up)
    else panic("a length isn't 0")

  digits = units.decimal().pad_start(places + 1, '0')
  "{digits[..digits.size - places]}.{digits[digits.size - places..]}".without_trailing_zeros()
}

// The number has no trailing zeros, so any decimals beyond a level's six add something to it.
fn reads_as_above(number: Str, target: Level) -> Bool {
  head = number.first_bytes(number.find_or_end('.') + 1 + Millionths.places)
  millionths = Millionths.read(head) else panic("a rate is at most 10^9")
  millionths > target or (millionths == target and head.size < number.size)
}

// True if the number reads as above the target though the rate isn't, or the other way round.
fn is_on_wrong_side(number: Str, rate: Rate, target: Level) -> Bool {
  is_above = not rate.is_at_most(target)
  reads_as_above(number, target) != is_above
}

// Three, or more for a low rate, so that one wakeup in a long horizon never reads as 0.
fn usual_places(per_second: F64) -> Size {
  var places: Size = 3
  while per_second * 10.0.powi(places) < 1000 { places += 1 }
  places
}

pub fn per_second_text(rate: Rate, target: Level) -> Text {
  claim reads_as_above(result, target) == rates.is_above(rate, target)

  // The usual decimals come from a float, which may lie on either side of an exact half. So 1.0125
  // becomes 1.012, and 100.0125 becomes 100.013. `exactly_rounded` takes every half up, so using it
  // here would change what's printed.
  per_second = rate.per_second()
  var places = usual_places(per_second)
  var number = per_second.to_fixed(places).without_trailing_zeros()

  // Getting to the target's right side can take more digits than a float has, so any further
  // decimals come from the exact fraction.
  while is_on_wrong_side(number, rate, target) {
    places += 1
    number = exactly_rounded(rate, places)
  }

  number
}
