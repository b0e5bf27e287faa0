// Facts about common multiples, which the proof of the horizon needs.

pub proof fn remainder_keeps_divisor(n: Int, multiple: Int, divisor: Int) {
  require n >= 0, multiple > 0, divisor > 0, multiple % divisor == 0
  claim (n % multiple) % divisor == n % divisor
}

pub spec fn is_greatest_divisor(a: Int, b: Int, greatest: Int) -> Bool {
  greatest > 0 and a % greatest == 0 and b % greatest == 0 and every d in 1..b + 1 {
    if a % d == 0 and b % d == 0 { d <= greatest }
  }
}

// Either n divides a * b, and what's left divides both a and b, or the remainder is a smaller
// common multiple.
proof fn no_smaller_multiple(a: Int, b: Int, greatest: Int, n: Int) {
  require a > 0, b > 0, is_greatest_divisor(a, b, greatest), n > 0, n % a == 0, n % b == 0
  decreases n
  claim a * (b / greatest) <= n

  rest = (a * b) % n
  if rest > 0 {
    no_smaller_multiple(a, b, greatest, rest)
  } else {
    d = (a * b) / n
    prove a == (n / b) * d
    division_is_unique(b, d, n / a, 0)

    // So n, which is a * b / d, is at least a * b / greatest.
    prove d <= greatest
  }
}

// The common multiples of a and b are exactly the multiples of a * (b / greatest).
pub proof fn multiples_of_both(a: Int, b: Int, greatest: Int, n: Int) {
  require a > 0, b > 0, is_greatest_divisor(a, b, greatest), n >= 0
  claim a * (b / greatest) > 0
  claim (n % (a * (b / greatest)) == 0) == (n % a == 0 and n % b == 0)

  least = a * (b / greatest)
  remainder_keeps_divisor(n, least, a)
  if n % a == 0 and n % b == 0 and n % least > 0 { no_smaller_multiple(a, b, greatest, n % least) }
}
