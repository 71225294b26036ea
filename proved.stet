// Laws that check the definitions in bounded.stet against what a user expects. This file is only
// here for its proofs, and the package's users can't import it.
import bytes
import json
import ./bounded { Bounds, DivisionByZero, OutOfRange, can_split, multiple, quotient, true_share }

// No result is outside the range.
pub proof fn results_are_in_range(bounds: Bounds, true_result: Int) {
  claim bounds.rejects(true_result) or bounds.low <= bounds.bound(true_result) <= bounds.high
}

// A result that fits is returned as it is, whatever the mode.
pub proof fn modes_agree_when_it_fits(bounds: Bounds, true_result: Int) {
  require bounds.low <= true_result <= bounds.high
  claim not bounds.rejects(true_result) and bounds.bound(true_result) == true_result
}

// Rejecting never passes off another number as the true result, and no other mode refuses one.
pub proof fn only_rejecting_refuses(bounds: Bounds, true_result: Int) {
  claim if bounds.mode == :reject {
    bounds.rejects(true_result) or bounds.bound(true_result) == true_result
  }

  claim if bounds.mode != :reject { not bounds.rejects(true_result) }
}

// No number in the range is nearer to the true result than the clamped one.
pub proof fn clamping_gives_the_nearest(bounds: Bounds, true_result: Int, other: Int) {
  require bounds.mode == :clamp, bounds.low <= other <= bounds.high
  claim distance(bounds.bound(true_result), true_result) <= distance(other, true_result)
}

// Going round the range any whole number of times ends where it began.
pub proof fn wrapping_drops_whole_turns(bounds: Bounds, start: Int, turns: Int) {
  require bounds.low <= start <= bounds.high
  claim bounds.wrapped(start + turns * size(bounds)) == start
  claim if bounds.mode == :wrap { bounds.bound(start + turns * size(bounds)) == start }
}

// Each rule rounds as its name says. The error is measured in units of 1 / divisor, and is positive
// if the quotient was rounded toward positive infinity.
pub proof fn rules_round_as_named(dividend: Int, divisor: Int, rounding: Round) {
  require divisor > 0

  spec rounded = quotient(dividend, divisor, rounding)
  spec error = rounded * divisor - dividend
  spec outward = if dividend < 0 { -error } else { error }

  claim -divisor < error < divisor
  claim match rounding {
    :floor => error <= 0
    :ceiling => error >= 0
    :down => outward <= 0
    :up => outward >= 0
    :half_down => -divisor <= 2 * outward < divisor
    :half_up => -divisor < 2 * outward <= divisor
    :half_even =>
      -divisor < 2 * error < divisor or (distance(2 * error, 0) == divisor and rounded % 2 == 0)
  }
}

// A fraction is rounded the same way whichever half has the sign, so the law above covers negative
// divisors too.
pub proof fn only_the_fraction_matters(dividend: Int, divisor: Int, rounding: Round) {
  require divisor != 0
  claim quotient(dividend, divisor, rounding) == quotient(-dividend, -divisor, rounding)
}

// Prorating by `mul_div` never fails, and never gives more than the amount or the wrong sign.
pub proof fn prorating_stays_within_the_amount(
  bounds: Bounds,
  amount: Int,
  part: Int,
  whole: Int,
  rounding: Round,
) {
  require bounds.has(0), bounds.has(amount), 0 <= part <= whole, whole > 0
  claim bounds.mul_div(amount, part, whole, rounding) returns prorated
    and min(amount, 0) <= prorated <= max(amount, 0)

  // The prover finds this by itself, but takes many times as long.
  rounding_stays_between(amount * part, whole, rounding, min(amount, 0), max(amount, 0))
}

// Rounding never carries a fraction past an integer.
proof fn rounding_stays_between(dividend: Int, divisor: Int, rounding: Round, low: Int, high: Int) {
  require divisor > 0, low * divisor <= dividend <= high * divisor
  claim low <= quotient(dividend, divisor, rounding) <= high
}

// Each rule chooses between neighboring multiples as its name says. The error is measured from the
// exact fraction, in units of 1 / divisor, so rounding twice would break this.
pub proof fn rules_round_to_a_step_as_named(
  dividend: Int,
  divisor: Int,
  step: Int,
  rounding: Round,
) {
  require divisor > 0, step > 0

  spec rounded = multiple(dividend, divisor, step, rounding)
  spec error = rounded * divisor - dividend
  spec outward = if dividend < 0 { -error } else { error }
  spec gap = step * divisor

  claim rounded % step == 0 and -gap < error < gap
  claim match rounding {
    :floor => error <= 0
    :ceiling => error >= 0
    :down => outward <= 0
    :up => outward >= 0
    :half_down => -gap <= 2 * outward < gap
    :half_up => -gap < 2 * outward <= gap
    :half_even =>
      -gap < 2 * error < gap or (distance(2 * error, 0) == gap and (rounded / step) % 2 == 0)
  }

  rules_round_as_named(dividend, gap, rounding)
}

// The step's sign makes no difference, and nor does which half of the fraction has its sign. So the
// law above covers negative steps and divisors too.
pub proof fn only_the_size_of_a_step_matters(
  dividend: Int,
  divisor: Int,
  step: Int,
  rounding: Round,
) {
  require divisor != 0, step != 0

  spec rounded = multiple(dividend, divisor, step, rounding)

  claim rounded == multiple(dividend, divisor, -step, rounding)
  claim rounded == multiple(-dividend, -divisor, step, rounding)
}

// An answer is a multiple of the step, unless the bounds had to clamp or wrap it.
pub proof fn an_answer_is_a_multiple_of_its_step(
  bounds: Bounds,
  a: Int,
  b: Int,
  divisor: Int,
  step: Int,
  rounding: Round,
) {
  require divisor != 0, step != 0
  require bounds.mode == :reject
    or bounds.low <= multiple(a * b, divisor, step, rounding) <= bounds.high
  claim if bounds.mul_div_to_step(a, b, divisor, step, rounding) returns answer {
    answer % step == 0
  }
}

// With a step of 1, a call ends just as multiply-then-divide does, even if that's by failing.
pub fn a_step_of_one_changes_nothing(
  bounds: Bounds,
  a: Int,
  b: Int,
  divisor: Int,
  rounding: Round,
) -> Bool {
  claim result

  outcome(() => bounds.mul_div_to_step(a, b, divisor, 1, rounding))
    == outcome(() => bounds.mul_div(a, b, divisor, rounding))
}

type Outcome = answer(Int) | rejected(OutOfRange) | division_by_zero

inline fn outcome(call: fn() -> Int fails DivisionByZero | OutOfRange) -> Outcome {
  answer = call() catch problem {
    return match problem {
      DivisionByZero(_) => :division_by_zero
      OutOfRange(e) => :rejected(e)
    }
  }

  :answer(answer)
}

// A true share is less than one unit from its exact part, so a weight of 0 gets nothing. Nobody is
// charged by a payout, or paid by a charge.
pub proof fn a_true_share_is_near_its_exact_part(amount: Int, weights: [Int], at: Int) {
  require can_split(weights), 0 <= at < weights.size

  spec share = true_share(amount, weights, at)

  claim -weights.sum() < excess(amount, weights, at) < weights.sum()
  claim if weights[at] == 0 { share == 0 }
  claim if amount < 0 { share <= 0 } else { share >= 0 }

  bounded.whole_parts_get_no_unit(max(amount, -amount), weights, at)
}

// If one share was rounded up and another wasn't, the first had the larger fraction, or had an
// equal one and came earlier.
pub proof fn units_go_to_the_largest_fractions(amount: Int, weights: [Int], up: Int, down: Int) {
  require amount >= 0, can_split(weights), 0 <= up < weights.size, 0 <= down < weights.size
  require excess(amount, weights, up) > 0, excess(amount, weights, down) <= 0

  spec up_fraction = weights.sum() - excess(amount, weights, up)
  spec down_fraction = -excess(amount, weights, down)

  claim up_fraction > down_fraction or (up_fraction == down_fraction and up < down)

  bounded.the_line_is_in_order(bounded.lost_fractions(amount, weights), down, up)
}

// One refund of the whole amount undoes its charge line by line. So the law above covers negative
// amounts too.
pub proof fn a_refund_mirrors_its_charge(amount: Int, weights: [Int], at: Int) {
  require can_split(weights), 0 <= at < weights.size
  claim true_share(-amount, weights, at) == -true_share(amount, weights, at)
}

// A larger weight never has a true share that's nearer to zero.
pub proof fn a_larger_weight_never_gets_less(
  amount: Int,
  weights: [Int],
  larger: Int,
  smaller: Int,
) {
  require can_split(weights), 0 <= larger < weights.size, 0 <= smaller < weights.size
  require weights[larger] > weights[smaller]
  claim distance(true_share(amount, weights, larger), 0)
    >= distance(true_share(amount, weights, smaller), 0)

  twin = max(amount, -amount)
  a_true_share_is_near_its_exact_part(twin, weights, smaller)
  scaling_keeps_order(weights[smaller], weights[larger], twin)
  bounded.the_line_is_in_order(bounded.lost_fractions(twin, weights), larger, smaller)
}

// How far a true share is above its exact part, times the total of the weights.
spec fn excess(amount: Int, weights: [Int], at: Int) -> Int {
  require 0 <= at < weights.size

  true_share(amount, weights, at) * weights.sum() - amount * weights[at]
}

// Bounds read back with the same ends and mode, from either format and by either reader of JSON.
pub fn saved_bounds_read_back(bounds: Bounds) -> (Bounds, Bounds?, Bounds?) {
  claim succeeds and result.0 == bounds and result.1 == bounds and result.2 == bounds

  text = json.encode(bounds)
  (
    json.decode<Bounds>(text),
    json.try_decode<Bounds>(text),
    bytes.try_decode<Bounds>(bytes.encode(bounds)),
  )
}

// So does a list of them, which bytes lay out in another way.
pub fn saved_lists_read_back(all: List<Bounds>) -> (List<Bounds>, List<Bounds>?) {
  claim succeeds and result.0 == all and result.1 == all

  (json.decode<List<Bounds>>(json.encode(all)), bytes.try_decode<List<Bounds>>(bytes.encode(all)))
}

// Any calculation that's made of additions, subtractions, negations and multiplications. A chain is
// one in which every second operand is a number.
pub type Formula =
  | number(Int)
  | conversion(Formula)
  | sum(Formula, Formula)
  | difference(Formula, Formula)
  | negation(Formula)
  | product(Formula, Formula)

// Wrapping at each call gives the same answer as wrapping once at the end. A number is passed as
// it is, since an operand needn't be in the range.
pub fn wrap_at_each_call(bounds: Bounds, formula: Formula) -> Int {
  require bounds.mode == :wrap
  claim succeeds
    and result == if formula is :number(n) { n } else { bounds.wrapped(true_value(formula)) }

  match formula {
    :number(n) => n
    :conversion(a) => bounds.convert(wrap_at_each_call(bounds, a))
    :sum(a, b) => {
      (x, y) = (wrap_at_each_call(bounds, a), wrap_at_each_call(bounds, b))
      proof wrapping_early_changes_nothing(bounds, true_value(a), true_value(b), x, y)
      bounds.add(x, y)
    }
    :difference(a, b) => {
      (x, y) = (wrap_at_each_call(bounds, a), wrap_at_each_call(bounds, b))
      proof wrapping_early_changes_nothing(bounds, true_value(a), true_value(b), x, y)
      bounds.sub(x, y)
    }
    :negation(a) => {
      x = wrap_at_each_call(bounds, a)
      proof wrapping_early_changes_nothing(bounds, true_value(a), 0, x, 0)
      bounds.neg(x)
    }
    :product(a, b) => {
      (x, y) = (wrap_at_each_call(bounds, a), wrap_at_each_call(bounds, b))
      proof wrapping_early_changes_nothing(bounds, true_value(a), true_value(b), x, y)
      bounds.mul(x, y)
    }
  }
}

// What a formula comes to in unlimited integers.
pub spec fn true_value(formula: Formula) -> Int {
  match formula {
    :number(n) => n
    :conversion(a) => true_value(a)
    :sum(a, b) => true_value(a) + true_value(b)
    :difference(a, b) => true_value(a) - true_value(b)
    :negation(a) => -true_value(a)
    :product(a, b) => true_value(a) * true_value(b)
  }
}

// It makes no difference to one operation which of its operands were wrapped first.
proof fn wrapping_early_changes_nothing(bounds: Bounds, a: Int, b: Int, x: Int, y: Int) {
  require x == a or x == bounds.wrapped(a)
  require y == b or y == bounds.wrapped(b)

  claim bounds.wrapped(x + y) == bounds.wrapped(a + b)
  claim bounds.wrapped(x - y) == bounds.wrapped(a - b)
  claim bounds.wrapped(-x) == bounds.wrapped(-a)
  claim bounds.wrapped(x * y) == bounds.wrapped(a * b)

  i = if x == a { 0 } else { turns_in(bounds, a) }
  j = if y == b { 0 } else { turns_in(bounds, b) }

  // Each operand is a whole number of turns from its true value, and so each result is too.
  prove a == x + i * size(bounds) and b == y + j * size(bounds)
  whole_turns_apart(bounds, x + y, a + b, i + j)
  whole_turns_apart(bounds, x - y, a - b, i - j)
  whole_turns_apart(bounds, -x, -a, -i)
  whole_turns_apart(bounds, x * y, a * b, i * b + j * x)
}

// Numbers that are a whole number of turns apart wrap to the same number.
proof fn whole_turns_apart(bounds: Bounds, a: Int, b: Int, turns: Int) {
  require b == a + turns * size(bounds)
  claim bounds.wrapped(a) == bounds.wrapped(b)

  wrapping_drops_whole_turns(bounds, bounds.wrapped(a), turns_in(bounds, a) + turns)
}

// How many turns wrapping takes off a number.
spec fn turns_in(bounds: Bounds, true_result: Int) -> Int {
  claim true_result == bounds.wrapped(true_result) + result * size(bounds)

  (true_result - bounds.low).floor_div(size(bounds))
}

spec fn size(bounds: Bounds) -> Int { bounds.high - bounds.low + 1 }

spec fn distance(a: Int, b: Int) -> Int { max(a - b, b - a) }
