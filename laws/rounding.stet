// How a quotient is rounded to a whole number.
part of proved

// Each rule rounds as its name says. The error is measured in units of 1 / divisor, and is positive
// if the quotient was rounded toward positive infinity.
pub proof fn rules_round_as_named(dividend: Int, divisor: Int, rounding: Round) {
  require divisor > 0

  spec rounded = quotient(dividend, divisor, rounding)
  spec error = rounded * divisor - dividend
  spec outward = if dividend < 0 { -error } else { error }

  claim -divisor < error < divisor
  claim match rounding {
    :floor => error <= 0
    :ceiling => error >= 0
    :down => outward <= 0
    :up => outward >= 0
    :half_down => -divisor <= 2 * outward < divisor
    :half_up => -divisor < 2 * outward <= divisor
    :half_even =>
      -divisor < 2 * error < divisor or (distance(2 * error, 0) == divisor and rounded % 2 == 0)
  }
}

// A fraction is rounded the same way whichever half has the sign, so the law above covers negative
// divisors too.
pub proof fn only_the_fraction_matters(dividend: Int, divisor: Int, rounding: Round) {
  require divisor != 0
  claim quotient(dividend, divisor, rounding) == quotient(-dividend, -divisor, rounding)
}

// Prorating by `mul_div` never fails, and never gives more than the amount or the wrong sign.
pub proof fn prorating_stays_within_the_amount(
  bounds: Bounds,
  amount: Int,
  part: Int,
  whole: Int,
  rounding: Round,
) {
  require bounds.has(0), bounds.has(amount), 0 <= part <= whole, whole > 0
  claim bounds.mul_div(amount, part, whole, rounding) returns prorated
    and min(amount, 0) <= prorated <= max(amount, 0)

  // The prover finds this by itself, but takes many times as long.
  rounding_stays_between(amount * part, whole, rounding, min(amount, 0), max(amount, 0))
}

// Rounding never carries a fraction past an integer.
proof fn rounding_stays_between(dividend: Int, divisor: Int, rounding: Round, low: Int, high: Int) {
  require divisor > 0, low * divisor <= dividend <= high * divisor
  claim low <= quotient(dividend, divisor, rounding) <= high
}
