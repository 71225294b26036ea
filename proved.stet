// Laws that check the definitions in bounded.stet against what a user expects. This file is only
// here for its proofs, and the package's users can't import it.
import bytes
import json
import ./bounded { Bounds, quotient }

// No result is outside the range.
pub proof fn results_are_in_range(bounds: Bounds, exact: Int) {
  claim bounds.rejects(exact) or bounds.low <= bounds.bound(exact) <= bounds.high
}

// A result that fits is returned as it is, whatever the mode.
pub proof fn modes_agree_when_it_fits(bounds: Bounds, exact: Int) {
  require bounds.low <= exact <= bounds.high
  claim not bounds.rejects(exact) and bounds.bound(exact) == exact
}

// Rejecting never passes off another number as the true result, and no other mode refuses one.
pub proof fn only_rejecting_refuses(bounds: Bounds, exact: Int) {
  claim if bounds.mode == :reject { bounds.rejects(exact) or bounds.bound(exact) == exact }
  claim if bounds.mode != :reject { not bounds.rejects(exact) }
}

// No number in the range is nearer to the true result than the clamped one.
pub proof fn clamping_gives_the_nearest(bounds: Bounds, exact: Int, other: Int) {
  require bounds.mode == :clamp, bounds.low <= other <= bounds.high
  claim distance(bounds.bound(exact), exact) <= distance(other, exact)
}

// Going round the range any whole number of times ends where it began.
pub proof fn wrapping_drops_whole_turns(bounds: Bounds, start: Int, turns: Int) {
  require bounds.low <= start <= bounds.high
  claim bounds.wrapped(start + turns * size(bounds)) == start
  claim if bounds.mode == :wrap { bounds.bound(start + turns * size(bounds)) == start }
}

// Each rule rounds as its name says. The error is measured in units of 1 / divisor, and is positive
// if the quotient was rounded toward positive infinity.
pub proof fn rules_round_as_named(dividend: Int, divisor: Int, rounding: Round) {
  require divisor > 0

  spec rounded = quotient(dividend, divisor, rounding)
  spec error = rounded * divisor - dividend
  spec outward = if dividend < 0 { -error } else { error }

  claim -divisor < error < divisor
  claim match rounding {
    :floor => error <= 0
    :ceiling => error >= 0
    :down => outward <= 0
    :up => outward >= 0
    :half_down => -divisor <= 2 * outward < divisor
    :half_up => -divisor < 2 * outward <= divisor
    :half_even =>
      -divisor < 2 * error < divisor or (distance(2 * error, 0) == divisor and rounded % 2 == 0)
  }
}

// A fraction is rounded the same way whichever half has the sign, so the law above covers negative
// divisors too.
pub proof fn only_the_fraction_matters(dividend: Int, divisor: Int, rounding: Round) {
  require divisor != 0
  claim quotient(dividend, divisor, rounding) == quotient(-dividend, -divisor, rounding)
}

// Taking a share of an amount never fails, and never gives more than the amount or the wrong sign.
pub proof fn a_share_is_within_its_amount(
  bounds: Bounds,
  amount: Int,
  part: Int,
  whole: Int,
  rounding: Round,
) {
  require bounds.has(0), bounds.has(amount), 0 <= part <= whole, whole > 0
  claim bounds.mul_div(amount, part, whole, rounding) returns share
    and min(amount, 0) <= share <= max(amount, 0)

  // The prover finds this by itself, but takes many times as long.
  rounding_stays_between(amount * part, whole, rounding, min(amount, 0), max(amount, 0))
}

// Rounding never carries a fraction past an integer.
proof fn rounding_stays_between(dividend: Int, divisor: Int, rounding: Round, low: Int, high: Int) {
  require divisor > 0, low * divisor <= dividend <= high * divisor
  claim low <= quotient(dividend, divisor, rounding) <= high
}

// Bounds read back with the same ends and mode, from either format and by either reader of JSON.
pub fn saved_bounds_read_back(bounds: Bounds) -> (Bounds, Bounds?, Bounds?) {
  claim succeeds and result.0 == bounds and result.1 == bounds and result.2 == bounds

  text = json.encode(bounds)
  (
    json.decode<Bounds>(text),
    json.try_decode<Bounds>(text),
    bytes.try_decode<Bounds>(bytes.encode(bounds)),
  )
}

// So does a list of them, which bytes lay out in another way.
pub fn saved_lists_read_back(all: List<Bounds>) -> (List<Bounds>, List<Bounds>?) {
  claim succeeds and result.0 == all and result.1 == all

  (json.decode<List<Bounds>>(json.encode(all)), bytes.try_decode<List<Bounds>>(bytes.encode(all)))
}

// Any calculation that's made of additions, subtractions, negations and multiplications. A chain is
// one in which every second operand is a number.
pub type Formula =
  | number(Int)
  | conversion(Formula)
  | sum(Formula, Formula)
  | difference(Formula, Formula)
  | negation(Formula)
  | product(Formula, Formula)

// Wrapping at every step gives the same answer as wrapping once at the end. A number is passed as
// it is, since an operand needn't be in the range.
pub fn wrap_every_step(bounds: Bounds, formula: Formula) -> Int {
  require bounds.mode == :wrap
  claim succeeds
    and result == if formula is :number(n) { n } else { bounds.wrapped(true_value(formula)) }

  match formula {
    :number(n) => n
    :conversion(a) => bounds.convert(wrap_every_step(bounds, a))
    :sum(a, b) => {
      (x, y) = (wrap_every_step(bounds, a), wrap_every_step(bounds, b))
      proof wrapping_early_changes_nothing(bounds, true_value(a), true_value(b), x, y)
      bounds.add(x, y)
    }
    :difference(a, b) => {
      (x, y) = (wrap_every_step(bounds, a), wrap_every_step(bounds, b))
      proof wrapping_early_changes_nothing(bounds, true_value(a), true_value(b), x, y)
      bounds.sub(x, y)
    }
    :negation(a) => {
      x = wrap_every_step(bounds, a)
      proof wrapping_early_changes_nothing(bounds, true_value(a), 0, x, 0)
      bounds.neg(x)
    }
    :product(a, b) => {
      (x, y) = (wrap_every_step(bounds, a), wrap_every_step(bounds, b))
      proof wrapping_early_changes_nothing(bounds, true_value(a), true_value(b), x, y)
      bounds.mul(x, y)
    }
  }
}

// What a formula comes to in unlimited integers.
pub spec fn true_value(formula: Formula) -> Int {
  match formula {
    :number(n) => n
    :conversion(a) => true_value(a)
    :sum(a, b) => true_value(a) + true_value(b)
    :difference(a, b) => true_value(a) - true_value(b)
    :negation(a) => -true_value(a)
    :product(a, b) => true_value(a) * true_value(b)
  }
}

// It makes no difference to one operation which of its operands were wrapped first.
proof fn wrapping_early_changes_nothing(bounds: Bounds, a: Int, b: Int, x: Int, y: Int) {
  require x == a or x == bounds.wrapped(a)
  require y == b or y == bounds.wrapped(b)

  claim bounds.wrapped(x + y) == bounds.wrapped(a + b)
  claim bounds.wrapped(x - y) == bounds.wrapped(a - b)
  claim bounds.wrapped(-x) == bounds.wrapped(-a)
  claim bounds.wrapped(x * y) == bounds.wrapped(a * b)

  i = if x == a { 0 } else { turns_in(bounds, a) }
  j = if y == b { 0 } else { turns_in(bounds, b) }

  // Each operand is a whole number of turns from its true value, and so each result is too.
  prove a == x + i * size(bounds) and b == y + j * size(bounds)
  whole_turns_apart(bounds, x + y, a + b, i + j)
  whole_turns_apart(bounds, x - y, a - b, i - j)
  whole_turns_apart(bounds, -x, -a, -i)
  whole_turns_apart(bounds, x * y, a * b, i * b + j * x)
}

// Numbers that are a whole number of turns apart wrap to the same number.
proof fn whole_turns_apart(bounds: Bounds, a: Int, b: Int, turns: Int) {
  require b == a + turns * size(bounds)
  claim bounds.wrapped(a) == bounds.wrapped(b)

  wrapping_drops_whole_turns(bounds, bounds.wrapped(a), turns_in(bounds, a) + turns)
}

// How many turns wrapping takes off a number.
spec fn turns_in(bounds: Bounds, exact: Int) -> Int {
  claim exact == bounds.wrapped(exact) + result * size(bounds)

  (exact - bounds.low).floor_div(size(bounds))
}

spec fn size(bounds: Bounds) -> Int { bounds.high - bounds.low + 1 }

spec fn distance(a: Int, b: Int) -> Int { max(a - b, b - a) }
