// Prints how long a split takes for short lists of random weights, and of equal ones.
import bounded { Bounds }
import random

const widest = Bounds(Int.min_value(), Int.max_value(), :reject)
const weights_per_report = 200_000

fn report(name: Str, amount: Int, lists: [List<Int>]) {
  var shares = List.filled(lists[0].size, 0)
  var checksum = 0  // This is printed, so that the calls can't be optimized away.
  start = Clock.monotonic()
  for weights in lists {
    _ = widest.split(amount, weights, edit shares)
    checksum = checksum +% shares[0]
  }

  nanoseconds = (Clock.monotonic() - start).float_seconds() * 1e9 / F64(lists.size)
  Console.print("{name.pad_end(32)}{nanoseconds.to_fixed(0).pad_start(9)} ns  ({checksum})")
}

fn main() {
  var rng = random.new(1)
  for bits in [16, 62] {
    for size in [3, 8, 20, 100, 512] {
      amount = rng.below(1 << bits)
      count = weights_per_report / size
      unequal = List.filled_by(count, _ => List.filled_by(size, _ => 1 + rng.below(1 << bits)))
      report("{size} random weights of {bits} bits", amount, unequal)
      equal = List.filled_by(count, _ => List.filled(size, 1 + rng.below(1 << bits)))
      report("{size} equal weights of {bits} bits", amount, equal)
    }
  }
}
