// Splits an amount into shares that add up.
part of bounded

// Splits an amount into as many shares as there's room for, as if each had a weight of 1. Returns
// the leftover, which is the amount minus the sum of the shares. A failure leaves `shares` as it
// was.
pub fn Bounds.split_equally(self, amount: Int, edit shares: [Int]) -> i128
    fails DivisionByZero | OutOfRange {
  claim never allocates

  if shares.is_empty() { fail DivisionByZero {} }

  // Every share loses the same fraction, so the missing units go to the first ones.
  whole = amount / shares.size
  missing = (amount % shares.size).abs()
  @fill(edit shares, amount, at => i128(whole) + if at < missing { amount.sign() } else { 0 })
}

// Applies the bounds to the true share at each position, and returns what's left of the amount.
fn Bounds.fill(self, edit shares: [Int], amount: Int, true_share: fn(Int) -> i128) -> i128
    fails OutOfRange {
  // Any rejection has to come before the first share is written.
  if @mode == :reject {
    for at in 0..shares.size { _ = @convert(true_share(at)) }
  }

  var leftover = i128(amount)
  for at in 0..shares.size {
    shares[at] = @convert(true_share(at))
    leftover -= shares[at]
  }

  leftover
}
