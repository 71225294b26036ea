// Compares the package with a slow model that does what SPEC.md says, in unlimited integers.
import big { Integer }
import bounded { Bounds, DivisionByZero, Mode, NegativeWeight, OutOfRange, SizeMismatch }
import random
import ./extremes { least, most, widest }

// How a call ended. A rejection has the true result, and the ends of the range.
type Outcome = number(Integer) | rejected(Integer, Int, Int) | division_by_zero

fn unlimited(n: i128) -> Integer { Integer.from_i128(n) }

fn model_convert(bounds: Bounds, exact: Integer) -> Outcome {
  low = unlimited(bounds.low)
  high = unlimited(bounds.high)
  is_below = exact.compare(low) < 0
  if not is_below and exact.compare(high) <= 0 { return :number(exact) }

  match bounds.mode {
    :reject => :rejected(exact, bounds.low, bounds.high)
    :clamp => :number(if is_below { low } else { high })
    :wrap => {
      turns = exact.sub(low).div_rem_floor(high.sub(low).add_int(1)) else panic("an empty range")
      :number(low.add(turns.remainder))
    }
  }
}

fn model_divide(bounds: Bounds, dividend: Integer, divisor: Int, rounding: Round) -> Outcome {
  exact = dividend.div_rounded(unlimited(divisor), rounding) else return :division_by_zero
  model_convert(bounds, exact)
}

fn outcome(call: fn() -> Int fails DivisionByZero | OutOfRange) -> Outcome {
  number = call() catch problem {
    return match problem {
      DivisionByZero(_) => :division_by_zero
      OutOfRange(e) => :rejected(unlimited(e.value), e.low, e.high)
    }
  }

  :number(unlimited(number))
}

fn check_arithmetic(bounds: Bounds, a: Int, b: Int) {
  expect outcome(() => bounds.add(a, b)) == model_convert(bounds, unlimited(a).add_int(b))
  expect outcome(() => bounds.sub(a, b)) == model_convert(bounds, unlimited(a).sub_int(b))
  expect outcome(() => bounds.mul(a, b)) == model_convert(bounds, unlimited(a).mul_int(b))
  expect outcome(() => bounds.neg(a)) == model_convert(bounds, unlimited(a).neg())
}

fn check_division(bounds: Bounds, a: Int, b: Int, divisor: Int, rounding: Round) {
  expect outcome(() => bounds.div(a, divisor, rounding))
    == model_divide(bounds, unlimited(a), divisor, rounding)
  expect outcome(() => bounds.mul_div(a, b, divisor, rounding))
    == model_divide(bounds, unlimited(a).mul_int(b), divisor, rounding)
}

// Every range whose ends are among these numbers, in every mode.
fn bounds_between(ends: [Int]) -> List<Bounds> {
  var all = List<Bounds>()
  for low in ends {
    for high in ends.filter(end => end >= low) {
      for mode in Mode.all { all.push(Bounds(low, high, mode)) }
    }
  }

  all
}

const small = [-4, -3, -2, -1, 0, 1, 2, 3, 4]
const extreme = [least, least + 1, -(1 << 32), -1, 0, 2, 1 << 32, most - 1, most]

test "conversion matches the model" (bounds: Bounds, value: i128) {
  expect outcome(() => bounds.convert(value)) == model_convert(bounds, unlimited(value))
}

test "conversion matches the model at the ends of an i128" {
  value = each(i128.min_value(), i128.min_value() + 1, i128.max_value() - 1, i128.max_value())
  for bounds in bounds_between(extreme) {
    expect outcome(() => bounds.convert(value)) == model_convert(bounds, unlimited(value))
  }
}

test "arithmetic matches the model" (bounds: Bounds, a: Int, b: Int) {
  check_arithmetic(bounds, a, b)
}

test "arithmetic matches the model on all small and all extreme cases" {
  numbers = each(small, extreme)
  for bounds in bounds_between(numbers) {
    for a in numbers {
      for b in numbers { check_arithmetic(bounds, a, b) }
    }
  }
}

test "division matches the model" (bounds: Bounds, a: Int, b: Int, divisor: Int, rounding: Round) {
  check_division(bounds, a, b, divisor, rounding)
}

test "division matches the model on all small and all extreme operands" {
  numbers = each(small, extreme)
  rounding = each(Round.all)
  for bounds in bounds_between([least, -2, most]) {
    for a in numbers {
      for b in numbers {
        for divisor in numbers { check_division(bounds, a, b, divisor, rounding) }
      }
    }
  }
}

// Finds the multiples on either side of the exact fraction, and chooses one as the rule's name
// says.
fn model_to_step(
  bounds: Bounds,
  dividend: Integer,
  divisor: Int,
  step: Int,
  rounding: Round,
) -> Outcome {
  if divisor == 0 or step == 0 { return :division_by_zero }

  top = if divisor < 0 { dividend.neg() } else { dividend }
  bottom = unlimited(divisor).abs()
  stride = unlimited(step).abs()
  floor = (top.div_rem_floor(bottom) else panic("no divisor")).quotient
  steps = (floor.div_rem_floor(stride) else panic("no step")).quotient
  below = steps.mul(stride)
  if below.mul(bottom) == top { return model_convert(bounds, below) }

  above = below.add(stride)
  versus_midpoint = top.mul_int(2).compare(below.add(above).mul(bottom))
  is_tie = versus_midpoint == 0
  is_above = match rounding {
    :floor => false
    :ceiling => true
    :down => top.negative
    :up => not top.negative
    :half_down => if is_tie { top.negative } else { versus_midpoint > 0 }
    :half_up => if is_tie { not top.negative } else { versus_midpoint > 0 }
    :half_even => if is_tie { steps.magnitude.is_odd() } else { versus_midpoint > 0 }
  }

  model_convert(bounds, if is_above { above } else { below })
}

fn check_step(bounds: Bounds, a: Int, b: Int, divisor: Int, step: Int, rounding: Round) {
  expect outcome(() => bounds.mul_div_to_step(a, b, divisor, step, rounding))
    == model_to_step(bounds, unlimited(a).mul_int(b), divisor, step, rounding)
}

test "prorating to a step matches the model" (
  bounds: Bounds,
  a: Int,
  b: Int,
  divisor: Int,
  step: Int,
  rounding: Round,
) {
  check_step(each(bounds, widest(:reject)), a, b, divisor, step, rounding)
}

test "prorating to a step matches the model on all small and all extreme operands" {
  numbers = each(small, extreme)
  rounding = each(Round.all)
  bounds = each(widest(:reject), Bounds(-2, most, :clamp), Bounds(-2, most, :wrap))
  for a in numbers {
    for b in numbers {
      for divisor in numbers {
        for step in numbers { check_step(bounds, a, b, divisor, step, rounding) }
      }
    }
  }
}

// Generated numbers seldom land on a tie. An odd number of half steps is one, and the divisors on
// either side of this one miss it by a little, often by less than a whole number.
test "prorating to a step matches the model on and beside ties" (
  halves: i16,
  scale: i32,
  step: Int,
) {
  for divisor in 2 * Int(scale) - 1..=2 * Int(scale) + 1 {
    for rounding in Round.all {
      check_step(widest(:reject), Int(halves) * scale, step, divisor, step, rounding)
    }
  }
}

test "a step of 1 is plain multiply-then-divide" (
  bounds: Bounds,
  a: Int,
  b: Int,
  divisor: Int,
  rounding: Round,
) {
  expect outcome(() => bounds.mul_div_to_step(a, b, divisor, each(1, -1), rounding))
    == outcome(() => bounds.mul_div(a, b, divisor, rounding))
}

type Step = add(Int) | sub(Int) | mul(Int) | neg

test "a wrapping chain equals wrapping once" (range: Bounds, start: Int, steps: List<Step>) {
  bounds = Bounds(range.low, range.high, :wrap)
  var wrapped = bounds.convert(start), exact = unlimited(start)
  for step in steps {
    (wrapped, exact) = match step {
      :add(n) => (bounds.add(wrapped, n), exact.add_int(n))
      :sub(n) => (bounds.sub(wrapped, n), exact.sub_int(n))
      :mul(n) => (bounds.mul(wrapped, n), exact.mul_int(n))
      :neg => (bounds.neg(wrapped), exact.neg())
    }
  }

  expect model_convert(bounds, exact) == :number(unlimited(wrapped))
}

test "wrapping matches the model at sizes on and beside each power of two" (value: i128, low: Int) {
  for width in 0..=64 {
    for extra in -1..=1 {
      high = Int.of(i128(low) + (i128(1) << width) - 1 + extra) else continue
      if high < low { continue }
      bounds = Bounds(low, high, :wrap)
      expect outcome(() => bounds.convert(value)) == model_convert(bounds, unlimited(value))
    }
  }
}

// How a split ended. One that succeeds has its shares and its leftover.
type SplitOutcome =
  | shares(List<Integer>, Integer)
  | size_mismatch(Int, Int)
  | negative_weight(Int, Int)
  | failure(Outcome)

// Sorts the shares by the fraction that each lost, and hands out the missing units in that order.
fn model_true_shares(amount: Integer, weights: [Int]) -> List<Integer> {
  if amount.negative {
    return model_true_shares(amount.neg(), weights).map(share => share.neg())
  }

  var total = unlimited(0)
  for weight in weights { total = total.add_int(weight) }

  parts =
    weights.map(weight => amount.mul_int(weight).div_rem_truncated(total) else panic("no total"))
  var shares = parts.map(part => part.quotient), missing = copy amount
  for share in shares { missing = missing.sub(share) }

  var order = List.filled_by(weights.size, at => at)
  order.sort_with((a, b) => parts[a].remainder.compare(parts[b].remainder) > 0)  // This is stable.
  for at in order[..missing.to_int() else panic("too many units are missing")] {
    shares[at] = shares[at].add_int(1)
  }

  shares
}

fn model_split(bounds: Bounds, amount: Int, weights: [Int], room: Int) -> SplitOutcome {
  if room != weights.size { return :size_mismatch(room, weights.size) }
  for at, weight in weights {
    if weight < 0 { return :negative_weight(weight, at) }
  }

  if weights.all(weight => weight == 0) { return :failure(:division_by_zero) }

  var shares = List<Integer>(), leftover = unlimited(amount)
  for true_share in model_true_shares(unlimited(amount), weights) {
    bounded = model_convert(bounds, true_share)
    :number(share) = bounded else return :failure(bounded)
    leftover = leftover.sub(share)
    shares.push(share)
  }

  :shares(shares, leftover)
}

// Splits into a copy of `room`, and expects a failure to leave that as it was.
fn split_outcome(
  room: [Int],
  call: fn(edit [Int]) -> i128 fails SizeMismatch | NegativeWeight | DivisionByZero | OutOfRange,
) -> SplitOutcome {
  var shares = copy room
  leftover = call(edit shares) catch problem {
    expect shares == room
    return match problem {
      SizeMismatch(e) => :size_mismatch(e.room, e.weights)
      NegativeWeight(e) => :negative_weight(e.weight, e.position)
      DivisionByZero(_) => :failure(:division_by_zero)
      OutOfRange(e) => :failure(:rejected(unlimited(e.value), e.low, e.high))
    }
  }

  :shares(shares.map(share => unlimited(share)), unlimited(leftover))
}

fn check_split(bounds: Bounds, amount: Int, weights: [Int], room: [Int]) {
  expect split_outcome(room, (edit shares) => bounds.split(amount, weights, edit shares))
    == model_split(bounds, amount, weights, room.size)
}

type Weight = Int where it >= 0

test "a split matches the model" (bounds: Bounds, amount: Int, lines: List<(Weight, Int)>) {
  weights = lines.map(((weight, _)) => Int(weight))
  room = lines.map(((_, held)) => held)
  check_split(each(bounds, widest(:reject)), amount, weights, room)
}

test "a bad split fails as the model does" (bounds: Bounds, weights: List<Int>, room: List<Int>) {
  check_split(bounds, 100, weights, each(room, weights))
}

test "an equal split matches the model" (bounds: Bounds, amount: Int, room: List<Int>) {
  tried = each(bounds, widest(:reject))
  expect split_outcome(room, (edit shares) => tried.split_equally(amount, edit shares))
    == model_split(tried, amount, List.filled(room.size, 1), room.size)
}

test "a split matches the model on all small and all extreme cases" {
  (amounts, weights) =
    each((small, [-1, 0, 1, 2, 3, 5]), (extreme, [0, 1, 1 << 32, 1 << 62, most - 1, most]))

  bounds = each(widest(:reject), Bounds(-1, 2, :reject), Bounds(1, 2, :clamp), Bounds(-1, 1, :wrap))
  for amount in amounts {
    for a in weights {
      for b in weights {
        for c in weights { check_split(bounds, amount, [a, b, c], [7, 8, 9]) }
      }
    }
  }
}

// Weights that are close together lose fractions that are equal, or differ only in their last bits.
test "a split matches the model on near ties" (amount: Int, top: Weight, gaps: List<u8>) {
  weights = gaps.map(gap => max(top - gap % 4, 0))
  check_split(widest(:reject), amount, weights, weights)
}

// A long list's cutoff is searched for in another way. The sizes here are on both sides of 512,
// where that starts. A narrow spread gives ties, and the strays lie at every distance from them.
test "a split by a long list matches the model" (amount: Int, top: Weight, seed: u32) {
  var rng = random.new(seed)
  spread = 1 << rng.below(63)
  var weights = List.filled_by(508 + rng.below(32), _ => max(top - rng.below(spread), 0))
  for bit in 0..rng.below(64) { weights[rng.below(weights.size)] = max(top - (1 << bit), 0) }
  check_split(widest(:reject), amount, weights, weights)
}

// With totals near the number of buckets or twice that, the cutoff falls on their edges.
test "a split by a long list of small weights matches the model" {
  var weights = List.filled_by(512, at => at % 16)
  weights[0] = each(4095, 4096, 4097, 8192, 8193) - weights.sum()
  for amount in [0, 1, 2, 3, 273, 2048, 4095, 4096, 4097, 8191, least, most] {
    check_split(widest(:reject), amount, weights, weights)
  }
}
