// Splits an amount into shares that add up.
part of bounded

// A split was given room for `room` shares, but `weights` weights.
pub data SizeMismatch { room: Int, weights: Int }

// The first negative weight was `weight`, at a `position` that's counted from 0.
pub data NegativeWeight { weight: Int, position: Int }

SizeMismatch is Shown {
  fn text(self) -> Text {
    "the room's size is {@room}, but the number of weights is {@weights}"
  }
}

NegativeWeight is Shown {
  fn text(self) -> Text { "the weight {@weight} at position {@position} is negative" }
}

// Splits an amount in proportion to the weights, and writes one share for each. A share's exact
// part is rounded toward zero, and the units still missing go to those that lost the largest
// fractions, or to the earlier of equal ones. The bounds then apply to each share.
//
// Returns the leftover, which is the amount minus the sum of the shares. A failure leaves `shares`
// as it was.
pub fn Bounds.split(self, amount: Int, weights: [Int], edit shares: [Int]) -> i128
    fails SizeMismatch | NegativeWeight | DivisionByZero | OutOfRange {
  claim never allocates

  if shares.size != weights.size {
    fail SizeMismatch { room: shares.size, weights: weights.size }
  }

  if weights.find_where(weight => weight < 0) is some(position) {
    fail NegativeWeight { weight: weights[position], position }
  }

  total = weights.sum(weight => i128(weight))
  if total == 0 { fail DivisionByZero {} }

  rate = Rate { amount: u64(i128(amount).abs()), total }
  cutoff = find_cutoff(rate, weights)
  @fill(edit shares, amount, at => {
    part = rate.part(weights[at])
    (part.whole + Int(cutoff.admits(part.lost, at))) * amount.sign()
  })
}

// Splits an amount into as many shares as there's room for, as if each had a weight of 1. Returns
// the leftover, which is the amount minus the sum of the shares. A failure leaves `shares` as it
// was.
pub fn Bounds.split_equally(self, amount: Int, edit shares: [Int]) -> i128
    fails DivisionByZero | OutOfRange {
  claim never allocates

  if shares.is_empty() { fail DivisionByZero {} }

  // Every share loses the same fraction, so the missing units go to the first ones.
  whole = amount / shares.size
  missing = (amount % shares.size).abs()
  @fill(edit shares, amount, at => i128(whole) + if at < missing { amount.sign() } else { 0 })
}

// Applies the bounds to the true share at each position, and returns what's left of the amount.
fn Bounds.fill(self, edit shares: [Int], amount: Int, true_share: fn(Int) -> i128) -> i128
    fails OutOfRange {
  // Any rejection has to come before the first share is written.
  if @mode == :reject {
    for at in 0..shares.size { _ = @convert(true_share(at)) }
  }

  var leftover = i128(amount)
  for at in 0..shares.size {
    shares[at] = @convert(true_share(at))
    leftover -= shares[at]
  }

  leftover
}

// The size of an amount, and the total of the weights that it's spread over.
type Rate { amount: u64, total: i128 }

// An exact part, which is `whole` units and a fraction, `lost` over the total of the weights.
type Part { whole: i128, lost: i128 }

fn Rate.part(self, weight: Int) -> Part {
  product = i128(@amount) * weight
  whole = product / @total
  Part { whole, lost: product - whole * @total }
}

// Which shares get a missing unit: those that lost more than `lost`, and those that lost just that
// much and come before the position `ties_end`.
type Cutoff { lost: i128, ties_end: Int }

fn Cutoff.admits(self, lost: i128, at: Int) -> Bool {
  lost > @lost or (lost == @lost and at < @ties_end)
}

// There's nowhere to sort the fractions, since a split can't allocate, and can't write in the
// caller's room until it knows that it will succeed. So this bisects their range, and works them
// out again in each pass. That takes at most one pass for each bit of the total.
fn find_cutoff(rate: Rate, weights: [Int]) -> Cutoff {
  missing = rate.amount - weights.sum(weight => rate.part(weight).whole)

  var low = i128(0), high = rate.total - 1, above_high = 0
  while low < high and above_high < missing {
    middle = low + (high - low) / 2
    above = weights.count(weight => rate.part(weight).lost > middle)
    if above > missing { low = middle + 1 } else { (high, above_high) = (middle, above) }
  }

  var given = above_high, ties_end = 0
  while given < missing {
    if rate.part(weights[ties_end]).lost == high { given += 1 }
    ties_end += 1
  }

  Cutoff { lost: high, ties_end }
}
