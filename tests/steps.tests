// Prorates to a step as a user's program does, with only what the package makes public.
import bounded { Bounds, DivisionByZero, Mode, OutOfRange }
import ./extremes { least, most, widest }

fn to_step(bounds: Bounds, amount: Int, step: Int, rounding: Round) -> Int {
  bounds.mul_div_to_step(amount, 1, 1, step, rounding)
}

test "cash is rounded to the nearest 5 cents" {
  expect to_step(widest(:reject), 1002, 5, :half_up) == 1000
  expect to_step(widest(:reject), 1003, 5, :half_up) == 1005
  expect to_step(widest(:reject), -1003, 5, :half_up) == -1005
  expect to_step(widest(:reject), 1005, 5, each(Round.all)) == 1005
}

test "a prorated amount is rounded to a step" {
  expect widest(:reject).mul_div_to_step(1999, 10, 30, 5, :floor) == 665
  expect widest(:reject).mul_div_to_step(1999, 10, 30, 5, :ceiling) == 670
  expect widest(:reject).mul_div_to_step(1999, 10, 30, 5, :half_even) == 665
  expect widest(:reject).mul_div_to_step(1999, 10, 30, 1, :half_even) == 666
}

const ties = [25, -25, 35]

table ties_in_tens(rounding: Round) -> [Int; 3] {
  :floor     => [20, -30, 30]
  :ceiling   => [30, -20, 40]
  :down      => [20, -20, 30]
  :up        => [30, -30, 40]
  :half_down => [20, -20, 30]
  :half_up   => [30, -30, 40]
  :half_even => [20, -20, 40]
}

test "each rule chooses between neighboring multiples, whatever the step's sign" {
  rounding = each(Round.all)
  step = each(10, -10)
  for i, amount in ties {
    expect to_step(widest(:reject), amount, step, rounding) == ties_in_tens(rounding)[i]
  }
}

test "the divisor and the step can both be negative" {
  expect widest(:reject).mul_div_to_step(1999, 10, -30, -5, :floor) == -670
  expect widest(:reject).mul_div_to_step(1999, 10, -30, -5, :down) == -665
}

// The nearest whole numbers to 14.9, 15.1 and 25.1 are ties, though they themselves aren't.
test "the quotient isn't rounded to a whole number first" {
  nearest = each(Round.half_down, Round.half_up, Round.half_even)
  sign = each(1, -1)
  expect widest(:reject).mul_div_to_step(149, 1, sign * 10, 10, nearest) == sign * 10
  expect widest(:reject).mul_div_to_step(151, 1, sign * 10, 10, nearest) == sign * 20
  expect widest(:reject).mul_div_to_step(251, 1, sign * 10, 10, nearest) == sign * 30
}

test "an odd step has a tie between two whole numbers" {
  expect widest(:reject).mul_div_to_step(5, 1, 2, 5, :half_up) == 5
  expect widest(:reject).mul_div_to_step(5, 1, 2, 5, :half_even) == 0
  expect widest(:reject).mul_div_to_step(15, 1, 2, 5, :half_down) == 5
  expect widest(:reject).mul_div_to_step(15, 1, 2, 5, :half_even) == 10
}

test "multiples are counted from 0, and then bounded as any result is" {
  expect to_step(Bounds(3, 99, :reject), 98, 5, :half_up) fails OutOfRange {
    value: 100,
    low: 3,
    high: 99,
  }

  expect to_step(Bounds(3, 99, :clamp), 98, 5, :half_up) == 99
  expect to_step(Bounds(3, 99, :wrap), 98, 5, :half_up) == 3
  expect to_step(Bounds(3, 99, each(Mode.all)), 51, 5, :half_up) == 50
}

test "the nearest quarter of an hour can wrap to midnight" {
  minutes = Bounds(0, 1439, :wrap)
  expect to_step(minutes, 1432, 15, :half_up) == 1425
  expect to_step(minutes, 1433, 15, :half_up) == 0
}

test "a multiple can be too large for an Int" {
  expect widest(:reject).mul_div_to_step(most, most, most, 10, :down) == 9_223_372_036_854_775_800
  expect widest(:reject).mul_div_to_step(most, most, most, 10, :up) fails OutOfRange {
    value: 9_223_372_036_854_775_810,
    ..,
  }

  expect widest(:clamp).mul_div_to_step(most, most, most, 10, :up) == most
  expect widest(:wrap).mul_div_to_step(most, most, most, 10, :up) == -9_223_372_036_854_775_806
}

test "the least Int can be a step" {
  expect to_step(widest(:reject), -1, least, :floor) == least
  expect to_step(widest(:reject), 1, least, :floor) == 0
  expect to_step(widest(:reject), 1, least, :ceiling) fails OutOfRange(e)
    and e.value == i128(1) << 63
}

test "a step of 0, like a divisor of 0, is division by zero in every mode" {
  bounds = widest(each(Mode.all))
  rounding = each(Round.all)
  expect to_step(bounds, 100, 0, rounding) fails DivisionByZero
  expect to_step(bounds, 0, 0, rounding) fails DivisionByZero
  expect bounds.mul_div_to_step(100, 1, 0, 5, rounding) fails DivisionByZero
}
