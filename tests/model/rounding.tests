// Compares quotients with the model, when they're rounded to a whole number and to a step.
import big { Integer }
import bounded { Bounds }
import ../extremes { least, most, widest }
import ./common { Outcome, bounds_between, extreme, model_convert, outcome, small, unlimited }

fn model_divide(bounds: Bounds, dividend: Integer, divisor: Int, rounding: Round) -> Outcome {
  true_result = dividend.div_rounded(unlimited(divisor), rounding) else return :division_by_zero
  model_convert(bounds, true_result)
}

fn check_division(bounds: Bounds, a: Int, b: Int, divisor: Int, rounding: Round) {
  expect outcome(() => bounds.div(a, divisor, rounding))
    == model_divide(bounds, unlimited(a), divisor, rounding)
  expect outcome(() => bounds.mul_div(a, b, divisor, rounding))
    == model_divide(bounds, unlimited(a).mul_int(b), divisor, rounding)
}

test "division matches the model" (bounds: Bounds, a: Int, b: Int, divisor: Int, rounding: Round) {
  check_division(bounds, a, b, divisor, rounding)
}

test "division matches the model on all small and all extreme operands" {
  numbers = each(small, extreme)
  rounding = each(Round.all)
  for bounds in bounds_between([least, -2, most]) {
    for a in numbers {
      for b in numbers {
        for divisor in numbers { check_division(bounds, a, b, divisor, rounding) }
      }
    }
  }
}

// Finds the multiples on either side of the exact fraction, and chooses one as the rule's name
// says.
fn model_to_step(
  bounds: Bounds,
  dividend: Integer,
  divisor: Int,
  step: Int,
  rounding: Round,
) -> Outcome {
  if divisor == 0 or step == 0 { return :division_by_zero }

  top = if divisor < 0 { dividend.neg() } else { dividend }
  bottom = unlimited(divisor).abs()
  stride = unlimited(step).abs()
  floor = (top.div_rem_floor(bottom) else panic("no divisor")).quotient
  steps = (floor.div_rem_floor(stride) else panic("no step")).quotient
  below = steps.mul(stride)
  if below.mul(bottom) == top { return model_convert(bounds, below) }

  above = below.add(stride)
  versus_midpoint = top.mul_int(2).compare(below.add(above).mul(bottom))
  is_tie = versus_midpoint == 0
  is_above = match rounding {
    :floor => false
    :ceiling => true
    :down => top.negative
    :up => not top.negative
    :half_down => if is_tie { top.negative } else { versus_midpoint > 0 }
    :half_up => if is_tie { not top.negative } else { versus_midpoint > 0 }
    :half_even => if is_tie { steps.magnitude.is_odd() } else { versus_midpoint > 0 }
  }

  model_convert(bounds, if is_above { above } else { below })
}

fn check_step(bounds: Bounds, a: Int, b: Int, divisor: Int, step: Int, rounding: Round) {
  expect outcome(() => bounds.mul_div_to_step(a, b, divisor, step, rounding))
    == model_to_step(bounds, unlimited(a).mul_int(b), divisor, step, rounding)
}

test "prorating to a step matches the model" (
  bounds: Bounds,
  a: Int,
  b: Int,
  divisor: Int,
  step: Int,
  rounding: Round,
) {
  check_step(each(bounds, widest(:reject)), a, b, divisor, step, rounding)
}

test "prorating to a step matches the model on all small and all extreme operands" {
  numbers = each(small, extreme)
  rounding = each(Round.all)
  bounds = each(widest(:reject), Bounds(-2, most, :clamp), Bounds(-2, most, :wrap))
  for a in numbers {
    for b in numbers {
      for divisor in numbers {
        for step in numbers { check_step(bounds, a, b, divisor, step, rounding) }
      }
    }
  }
}

// Generated numbers seldom land on a tie. An odd number of half steps is one, and the divisors on
// either side of this one miss it by a little, often by less than a whole number.
test "prorating to a step matches the model on and beside ties" (
  halves: i16,
  scale: i32,
  step: Int,
) {
  for divisor in 2 * Int(scale) - 1..=2 * Int(scale) + 1 {
    for rounding in Round.all {
      check_step(widest(:reject), Int(halves) * scale, step, divisor, step, rounding)
    }
  }
}

test "a step of 1 is plain multiply-then-divide" (
  bounds: Bounds,
  a: Int,
  b: Int,
  divisor: Int,
  rounding: Round,
) {
  expect outcome(() => bounds.mul_div_to_step(a, b, divisor, each(1, -1), rounding))
    == outcome(() => bounds.mul_div(a, b, divisor, rounding))
}
