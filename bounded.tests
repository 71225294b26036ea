// Makes bounds, and converts and calculates with them. The other subjects are in tests/.
import ./tests/extremes { least, most, widest }

const percent = Bounds { low: 0, high: 100, mode: :reject }
const sample = Bounds { low: -32_768, high: 32_767, mode: :clamp }
const hour = Bounds { low: 1, high: 12, mode: :wrap }

test "a range needs at least one number" {
  expect Bounds(5, 4, each(Mode.all)) fails EmptyRange { low: 5, high: 4 }
  expect Bounds(5, 5, each(Mode.clamp, Mode.wrap)).convert(each(-9, 5, 6)) == 5
}

test "a range includes both its ends" {
  expect percent.has(0) and percent.has(100)
  expect not percent.has(-1) and not percent.has(101)
}

test "a number outside the range is rejected, clamped or wrapped" {
  expect percent.convert(101) fails OutOfRange { value: 101, low: 0, high: 100 }
  expect percent.convert(-1) fails OutOfRange { value: -1, low: 0, high: 100 }
  expect sample.convert(40_000) == 32_767 and sample.convert(-40_000) == -32_768
  expect hour.convert(13) == 1 and hour.convert(0) == 12 and hour.convert(-25) == 11
}

test "the widest integer types can be converted" {
  expect widest(:wrap).convert(u64.max_value()) == -1
  expect widest(:clamp).convert(u64.max_value()) == most
  expect widest(:wrap).convert(i128.max_value()) == -1
  expect hour.convert(i128.min_value()) == 4
}

test "a wide number isn't taken for its low 64 bits" {
  wide = (i128(1) << 64) + 5
  expect not percent.has(wide)
  expect Bounds(0, 100, :clamp).convert(wide) == 100
  expect Bounds(0, 100, :wrap).convert(wide) == 84
}

test "a failure says what went wrong" {
  expect "{EmptyRange { low: 5, high: 4 }}" == "the range from 5 to 4 is empty"
  expect "{OutOfRange { value: 101, low: 0, high: 100 }}"
    == "101 is outside the range from 0 to 100"
}

test "a message has the whole of a true result that's too wide for an Int" {
  expect percent.convert(i128.min_value()) fails OutOfRange(e)
    and "{e}" == "-170141183460469231731687303715884105728 is outside the range from 0 to 100"
  expect percent.mul(least, least) fails OutOfRange(e)
    and "{e}" == "85070591730234615865843651857942052864 is outside the range from 0 to 100"
}

test "bounds print their ends and their mode" {
  expect "{sample}" == "Bounds \{ low: -32768, high: 32767, mode: clamp }"
}

test "sums and products are bounded" {
  expect percent.add(60, 40) == 100
  expect percent.add(60, 41) fails OutOfRange { value: 101, .. }
  expect percent.sub(3, 4) fails OutOfRange { value: -1, .. }
  expect sample.add(30_000, 30_000) == 32_767 and sample.neg(-32_768) == 32_767
  expect hour.add(11, 3) == 2 and hour.sub(1, 1) == 12 and hour.mul(5, 5) == 1
}

test "a range can be wholly below 0" {
  expect Bounds(-12, -1, :reject).add(-1, 1) fails OutOfRange { value: 0, low: -12, high: -1 }
  expect Bounds(-12, -1, :clamp).add(-1, 1) == -1

  wrapping = Bounds(-12, -1, :wrap)
  expect wrapping.add(-1, 1) == -12 and wrapping.neg(-5) == -7 and wrapping.mul(-5, -5) == -11
}

test "an operand isn't bounded before it's used" {
  expect percent.sub(1000, 950) == 50
  expect sample.add(100_000, -99_999) == 1
}

test "the order of clamped additions can matter" {
  expect sample.add(sample.add(30_000, 10_000), -10_000) == 22_767
  expect sample.add(sample.add(30_000, -10_000), 10_000) == 30_000
}

test "nothing overflows when the range is every Int" {
  expect widest(:reject).mul(least, least) fails OutOfRange(e) and e.value == i128(1) << 126
  expect widest(:clamp).neg(least) == most
  expect widest(:wrap).neg(least) == least
}

test "wrapping over every Int is the machine's own wrapping" (a: Int, b: Int) {
  expect widest(:wrap).add(a, b) == a +% b
  expect widest(:wrap).sub(a, b) == a -% b
  expect widest(:wrap).mul(a, b) == a *% b
}

// These are 2.5, 3.5, 2.4 and 2.6, and then their negatives, in tenths.
const tenths = [25, 35, 24, 26, -25, -35, -24, -26]

table rounded_tenths(rounding: Round) -> [Int; 8] {
  :floor     => [2, 3, 2, 2, -3, -4, -3, -3]
  :ceiling   => [3, 4, 3, 3, -2, -3, -2, -2]
  :down      => [2, 3, 2, 2, -2, -3, -2, -2]
  :up        => [3, 4, 3, 3, -3, -4, -3, -3]
  :half_down => [2, 3, 2, 3, -2, -3, -2, -3]
  :half_up   => [3, 4, 2, 3, -3, -4, -2, -3]
  :half_even => [2, 4, 2, 3, -2, -4, -2, -3]
}

test "each rule rounds as it says, whatever the divisor's sign" {
  rounding = each(Round.all)
  sign = each(1, -1)
  for i, n in tenths {
    expect sample.div(sign * n, sign * 10, rounding) == rounded_tenths(rounding)[i]
  }
}

test "a quotient is rounded before it's bounded" {
  expect percent.div(201, 2, :floor) == 100
  expect percent.div(201, 2, :ceiling) fails OutOfRange { value: 101, .. }
  expect percent.div(-1, 3, :down) == 0
  expect hour.div(25, 2, :half_up) == 1
}

test "dividing by zero is an error in every mode" {
  bounds = widest(each(Mode.all))
  a = each(-1, 0, 1)
  expect bounds.div(a, 0, :floor) fails DivisionByZero
  expect bounds.mul_div(a, 0, 0, :floor) fails DivisionByZero
  expect "{DivisionByZero {}}" == "division by zero"
}

test "the least Int can be divided by -1" {
  expect widest(:reject).div(least, -1, :down) fails OutOfRange(e) and e.value == i128(1) << 63
  expect widest(:clamp).div(least, -1, :down) == most
  expect widest(:wrap).div(least, -1, :down) == least
}

test "multiply-then-divide keeps the whole product" {
  n = each(least, most)
  expect widest(:reject).mul_div(n, n, n, each(Round.all)) == n
  expect percent.mul_div(1 << 62, 100, 1 << 62, :floor) == 100
}

test "each call rounds by itself, so three thirds can lose a cent" {
  expect 3 * percent.mul_div(100, 1, 3, :half_even) == 99
  expect [1, 2, 3].map(thirds => widest(:reject).mul_div(100, thirds, 3, :half_even))
    == [33, 67, 100]
}

test "a prorated part is within its amount, and the whole is all of it" (
  amount: Int,
  part: Size,
  rest: Size,
  rounding: Round,
) {
  whole = part + rest
  if whole == 0 { return }  // There's nothing to take a part of.

  bounds = widest(:reject)
  expect min(amount, 0) <= bounds.mul_div(amount, part, whole, rounding) <= max(amount, 0)
  expect bounds.mul_div(amount, whole, whole, rounding) == amount
}
