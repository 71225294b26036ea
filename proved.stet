// Laws that check the definitions in bounded.stet against what a user expects. This file is only
// here for its proofs, and the package's users can't import it.
import ./bounded { Bounds, quotient }

// No result is outside the range.
pub proof fn results_are_in_range(bounds: Bounds, exact: Int) {
  claim bounds.rejects(exact) or bounds.low <= bounds.bound(exact) <= bounds.high
}

// A result that fits is returned as it is, whatever the mode.
pub proof fn modes_agree_when_it_fits(bounds: Bounds, exact: Int) {
  require bounds.low <= exact <= bounds.high
  claim not bounds.rejects(exact) and bounds.bound(exact) == exact
}

// No number in the range is nearer to the true result than the clamped one.
pub proof fn clamping_gives_the_nearest(bounds: Bounds, exact: Int, other: Int) {
  require bounds.mode == :clamp, bounds.low <= other <= bounds.high
  claim distance(bounds.bound(exact), exact) <= distance(other, exact)
}

// Going round the range any whole number of times ends where it began.
pub proof fn wrapping_drops_whole_turns(bounds: Bounds, start: Int, turns: Int) {
  require bounds.mode == :wrap, bounds.low <= start <= bounds.high
  claim bounds.bound(start + turns * (bounds.high - bounds.low + 1)) == start
}

// Each rule rounds as its name says. The error is measured in units of 1 / divisor, and is positive
// if the quotient was rounded toward positive infinity.
pub proof fn rules_round_as_named(dividend: Int, divisor: Int, rounding: Round) {
  require divisor > 0

  spec rounded = quotient(dividend, divisor, rounding)
  spec error = rounded * divisor - dividend
  spec outward = if dividend < 0 { -error } else { error }

  claim -divisor < error < divisor
  claim match rounding {
    :floor => error <= 0
    :ceiling => error >= 0
    :down => outward <= 0
    :up => outward >= 0
    :half_down => -divisor <= 2 * outward < divisor
    :half_up => -divisor < 2 * outward <= divisor
    :half_even =>
      -divisor < 2 * error < divisor or (distance(2 * error, 0) == divisor and rounded % 2 == 0)
  }
}

// A fraction is rounded the same way whichever half has the sign, so the law above covers negative
// divisors too.
pub proof fn only_the_fraction_matters(dividend: Int, divisor: Int, rounding: Round) {
  require divisor != 0
  claim quotient(dividend, divisor, rounding) == quotient(-dividend, -divisor, rounding)
}

// Taking a share of an amount never fails, and never gives more than the amount or the wrong sign.
pub proof fn a_share_is_within_its_amount(
  bounds: Bounds,
  amount: Int,
  part: Int,
  whole: Int,
  rounding: Round,
) {
  require bounds.has(0), bounds.has(amount), 0 <= part <= whole, whole > 0
  claim bounds.mul_div(amount, part, whole, rounding) returns share
    and min(amount, 0) <= share <= max(amount, 0)
}

spec fn distance(a: Int, b: Int) -> Int { max(a - b, b - a) }
