// Compares conversions, sums and products with the model, and then looks harder at wrapping.
import bounded { Bounds }
import ./common { bounds_between, extreme, model_convert, outcome, small, unlimited }

test "conversion matches the model" (bounds: Bounds, value: i128) {
  expect outcome(() => bounds.convert(value)) == model_convert(bounds, unlimited(value))
}

test "conversion matches the model at the ends of an i128" {
  value = each(i128.min_value(), i128.min_value() + 1, i128.max_value() - 1, i128.max_value())
  for bounds in bounds_between(extreme) {
    expect outcome(() => bounds.convert(value)) == model_convert(bounds, unlimited(value))
  }
}

fn check_arithmetic(bounds: Bounds, a: Int, b: Int) {
  expect outcome(() => bounds.add(a, b)) == model_convert(bounds, unlimited(a).add_int(b))
  expect outcome(() => bounds.sub(a, b)) == model_convert(bounds, unlimited(a).sub_int(b))
  expect outcome(() => bounds.mul(a, b)) == model_convert(bounds, unlimited(a).mul_int(b))
  expect outcome(() => bounds.neg(a)) == model_convert(bounds, unlimited(a).neg())
}

test "arithmetic matches the model" (bounds: Bounds, a: Int, b: Int) {
  check_arithmetic(bounds, a, b)
}

test "arithmetic matches the model on all small and all extreme cases" {
  numbers = each(small, extreme)
  for bounds in bounds_between(numbers) {
    for a in numbers {
      for b in numbers { check_arithmetic(bounds, a, b) }
    }
  }
}

test "wrapping matches the model at sizes on and beside each power of two" (value: i128, low: Int) {
  for width in 0..=64 {
    for extra in -1..=1 {
      high = Int.of(i128(low) + (i128(1) << width) - 1 + extra) else continue
      if high < low { continue }
      bounds = Bounds(low, high, :wrap)
      expect outcome(() => bounds.convert(value)) == model_convert(bounds, unlimited(value))
    }
  }
}

type Operation = add(Int) | sub(Int) | mul(Int) | neg

test "a wrapping chain equals wrapping once" (
  range: Bounds,
  start: Int,
  operations: List<Operation>,
) {
  bounds = Bounds(range.low, range.high, :wrap)
  var wrapped = bounds.convert(start), true_result = unlimited(start)
  for operation in operations {
    (wrapped, true_result) = match operation {
      :add(n) => (bounds.add(wrapped, n), true_result.add_int(n))
      :sub(n) => (bounds.sub(wrapped, n), true_result.sub_int(n))
      :mul(n) => (bounds.mul(wrapped, n), true_result.mul_int(n))
      :neg => (bounds.neg(wrapped), true_result.neg())
    }
  }

  expect model_convert(bounds, true_result) == :number(unlimited(wrapped))
}
