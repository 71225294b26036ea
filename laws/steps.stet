// How a quotient is rounded to a multiple of a step.
part of proved

// Each rule chooses between neighboring multiples as its name says. The error is measured from the
// exact fraction, in units of 1 / divisor, so rounding twice would break this.
pub proof fn rules_round_to_a_step_as_named(
  dividend: Int,
  divisor: Int,
  step: Int,
  rounding: Round,
) {
  require divisor > 0, step > 0

  spec rounded = multiple(dividend, divisor, step, rounding)
  spec error = rounded * divisor - dividend
  spec outward = if dividend < 0 { -error } else { error }
  spec gap = step * divisor

  claim rounded % step == 0 and -gap < error < gap
  claim match rounding {
    :floor => error <= 0
    :ceiling => error >= 0
    :down => outward <= 0
    :up => outward >= 0
    :half_down => -gap <= 2 * outward < gap
    :half_up => -gap < 2 * outward <= gap
    :half_even =>
      -gap < 2 * error < gap or (distance(2 * error, 0) == gap and (rounded / step) % 2 == 0)
  }

  rules_round_as_named(dividend, gap, rounding)
}

// The step's sign makes no difference, and nor does which half of the fraction has its sign. So the
// law above covers negative steps and divisors too.
pub proof fn only_the_size_of_a_step_matters(
  dividend: Int,
  divisor: Int,
  step: Int,
  rounding: Round,
) {
  require divisor != 0, step != 0

  spec rounded = multiple(dividend, divisor, step, rounding)

  claim rounded == multiple(dividend, divisor, -step, rounding)
  claim rounded == multiple(-dividend, -divisor, step, rounding)
}

// An answer is a multiple of the step, unless the bounds had to clamp or wrap it.
pub proof fn an_answer_is_a_multiple_of_its_step(
  bounds: Bounds,
  a: Int,
  b: Int,
  divisor: Int,
  step: Int,
  rounding: Round,
) {
  require divisor != 0, step != 0
  require bounds.mode == :reject
    or bounds.low <= multiple(a * b, divisor, step, rounding) <= bounds.high
  claim if bounds.mul_div_to_step(a, b, divisor, step, rounding) returns answer {
    answer % step == 0
  }
}

// With a step of 1, a call ends just as multiply-then-divide does, even if that's by failing.
pub fn a_step_of_one_changes_nothing(
  bounds: Bounds,
  a: Int,
  b: Int,
  divisor: Int,
  rounding: Round,
) -> Bool {
  claim result

  outcome(() => bounds.mul_div_to_step(a, b, divisor, 1, rounding))
    == outcome(() => bounds.mul_div(a, b, divisor, rounding))
}

type Outcome = answer(Int) | rejected(OutOfRange) | division_by_zero

inline fn outcome(call: fn() -> Int fails DivisionByZero | OutOfRange) -> Outcome {
  answer = call() catch problem {
    return match problem {
      DivisionByZero(_) => :division_by_zero
      OutOfRange(e) => :rejected(e)
    }
  }

  :answer(answer)
}
