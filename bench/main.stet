// Prints how long each kind of call takes, on random operands.
import bounded { Bounds }
import random

const operand_count = 50_000
const passes = 1000

fn operands(bits: Int) -> List<Int> {
  var rng = random.new(1)
  List.filled_by(operand_count + 1, _ => rng.below(1 << bits) - (1 << (bits - 1)))
}

fn report<E>(name: Str, numbers: [Int], call: fn(Int, Int) -> Int fails E) fails E {
  start = Clock.monotonic()
  var checksum = 0  // This is printed, so that the calls can't be optimized away.
  for _ in 0..passes {
    for i in 1..numbers.size { checksum = checksum +% call(numbers[i - 1], numbers[i]) }
  }

  nanoseconds = (Clock.monotonic() - start).float_seconds() * 1e9 / F64(passes * operand_count)
  Console.print("{name.pad_end(32)}{nanoseconds.to_fixed(1).pad_start(5)} ns  ({checksum})")
}

fn main() {
  small = operands(16)
  large = operands(62)
  clamped = Bounds(-32_768, 32_767, :clamp)
  wrapped = Bounds(-32_768, 32_767, :wrap)
  prime = Bounds(0, 1_000_000_006, :wrap)
  checked = Bounds(Int.min_value(), Int.max_value(), :reject)
  machine = Bounds(Int.min_value(), Int.max_value(), :wrap)

  report("add, checked", large, (a, b) => checked.add(a, b))
  report("add, clamped to 16 bits", small, (a, b) => clamped.add(a, b))
  report("add, wrapped to 16 bits", small, (a, b) => wrapped.add(a, b))
  report("mul, wrapped to 64 bits", large, (a, b) => machine.mul(a, b))
  report("mul, wrapped by a prime", small, (a, b) => prime.mul(a, b))
  report("mul, wide, wrapped by a prime", large, (a, b) => prime.mul(a, b))
  report("div", small, (a, b) => clamped.div(a, b | 1, :half_even))
  report("mul_div, narrow product", small, (a, b) => clamped.mul_div(a, b, 100_000, :half_even))
  report("mul_div, wide product", large, (a, b) => checked.mul_div(a, b, 3 << 60, :half_even))
  report("mul_div, wide, then wrapped", large, (a, b) => prime.mul_div(a, b, 7, :half_even))
  report(
    "to a step, narrow product",
    small,
    (a, b) => checked.mul_div_to_step(a, b, 30, 5, :half_even),
  )
  report(
    "to a step, wide product",
    large,
    (a, b) => checked.mul_div_to_step(a, b, 3 << 60, 50, :half_even),
  )
}
