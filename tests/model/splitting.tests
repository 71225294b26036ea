// Compares splits with a model that sorts the shares, where the package searches for a cutoff.
import big { Integer }
import bounded { Bounds, DivisionByZero, NegativeWeight, OutOfRange, SizeMismatch }
import random
import ../extremes { least, most, widest }
import ./common { Outcome, extreme, model_convert, small, unlimited }

// How a split ended. One that succeeds has its shares and its leftover.
type SplitOutcome =
  | shares(List<Integer>, Integer)
  | size_mismatch(Int, Int)
  | negative_weight(Int, Int)
  | failure(Outcome)

// Sorts the shares by the fraction that each lost, and hands out the missing units in that order.
fn model_true_shares(amount: Integer, weights: [Int]) -> List<Integer> {
  if amount.negative {
    return model_true_shares(amount.neg(), weights).map(share => share.neg())
  }

  var total = unlimited(0)
  for weight in weights { total = total.add_int(weight) }

  parts =
    weights.map(weight => amount.mul_int(weight).div_rem_truncated(total) else panic("no total"))
  var shares = parts.map(part => part.quotient), missing = copy amount
  for share in shares { missing = missing.sub(share) }

  var order = List.filled_by(weights.size, at => at)
  order.sort_with((a, b) => parts[a].remainder.compare(parts[b].remainder) > 0)  // This is stable.
  for at in order[..missing.to_int() else panic("too many units are missing")] {
    shares[at] = shares[at].add_int(1)
  }

  shares
}

fn model_split(bounds: Bounds, amount: Int, weights: [Int], room: Int) -> SplitOutcome {
  if room != weights.size { return :size_mismatch(room, weights.size) }
  for at, weight in weights {
    if weight < 0 { return :negative_weight(weight, at) }
  }

  if weights.all(weight => weight == 0) { return :failure(:division_by_zero) }

  var shares = List<Integer>(), leftover = unlimited(amount)
  for true_share in model_true_shares(unlimited(amount), weights) {
    bounded = model_convert(bounds, true_share)
    :number(share) = bounded else return :failure(bounded)
    leftover = leftover.sub(share)
    shares.push(share)
  }

  :shares(shares, leftover)
}

// Splits into a copy of `room`, and expects a failure to leave that as it was.
fn split_outcome(
  room: [Int],
  call: fn(edit [Int]) -> i128 fails SizeMismatch | NegativeWeight | DivisionByZero | OutOfRange,
) -> SplitOutcome {
  var shares = copy room
  leftover = call(edit shares) catch problem {
    expect shares == room
    return match problem {
      SizeMismatch(e) => :size_mismatch(e.room, e.weights)
      NegativeWeight(e) => :negative_weight(e.weight, e.position)
      DivisionByZero(_) => :failure(:division_by_zero)
      OutOfRange(e) => :failure(:rejected(unlimited(e.value), e.low, e.high))
    }
  }

  :shares(shares.map(share => unlimited(share)), unlimited(leftover))
}

fn check_split(bounds: Bounds, amount: Int, weights: [Int], room: [Int]) {
  expect split_outcome(room, (edit shares) => bounds.split(amount, weights, edit shares))
    == model_split(bounds, amount, weights, room.size)
}

type Weight = Int where it >= 0

test "a split matches the model" (bounds: Bounds, amount: Int, lines: List<(Weight, Int)>) {
  weights = lines.map(((weight, _)) => Int(weight))
  room = lines.map(((_, held)) => held)
  check_split(each(bounds, widest(:reject)), amount, weights, room)
}

test "a bad split fails as the model does" (bounds: Bounds, weights: List<Int>, room: List<Int>) {
  check_split(bounds, 100, weights, each(room, weights))
}

test "an equal split matches the model" (bounds: Bounds, amount: Int, room: List<Int>) {
  tried = each(bounds, widest(:reject))
  expect split_outcome(room, (edit shares) => tried.split_equally(amount, edit shares))
    == model_split(tried, amount, List.filled(room.size, 1), room.size)
}

test "a split matches the model on all small and all extreme cases" {
  (amounts, weights) =
    each((small, [-1, 0, 1, 2, 3, 5]), (extreme, [0, 1, 1 << 32, 1 << 62, most - 1, most]))

  bounds = each(widest(:reject), Bounds(-1, 2, :reject), Bounds(1, 2, :clamp), Bounds(-1, 1, :wrap))
  for amount in amounts {
    for a in weights {
      for b in weights {
        for c in weights { check_split(bounds, amount, [a, b, c], [7, 8, 9]) }
      }
    }
  }
}

// Weights that are close together lose fractions that are equal, or differ only in their last bits.
test "a split matches the model on near ties" (amount: Int, top: Weight, gaps: List<u8>) {
  weights = gaps.map(gap => max(top - gap % 4, 0))
  check_split(widest(:reject), amount, weights, weights)
}

// A long list's cutoff is searched for in another way. The sizes here are on both sides of 512,
// where that starts. A narrow spread gives ties, and the strays lie at every distance from them.
test "a split by a long list matches the model" (amount: Int, top: Weight, seed: u32) {
  var rng = random.new(seed)
  spread = 1 << rng.below(63)
  var weights = List.filled_by(508 + rng.below(32), _ => max(top - rng.below(spread), 0))
  for bit in 0..rng.below(64) { weights[rng.below(weights.size)] = max(top - (1 << bit), 0) }
  check_split(widest(:reject), amount, weights, weights)
}

// With totals near the number of buckets or twice that, the cutoff falls on their edges.
test "a split by a long list of small weights matches the model" {
  var weights = List.filled_by(512, at => at % 16)
  weights[0] = each(4095, 4096, 4097, 8192, 8193) - weights.sum()
  for amount in [0, 1, 2, 3, 273, 2048, 4095, 4096, 4097, 8191, least, most] {
    check_split(widest(:reject), amount, weights, weights)
  }
}
