// Splits an amount into shares that add up.
part of bounded

// A split was given room for `room` shares, but `weights` weights.
pub data SizeMismatch { room: Int, weights: Int }

// The first negative weight was `weight`, at a `position` that's counted from 0.
pub data NegativeWeight { weight: Int, position: Int }

SizeMismatch is Shown {
  fn text(self) -> Text {
    "the room's size is {@room}, but the number of weights is {@weights}"
  }
}

NegativeWeight is Shown {
  fn text(self) -> Text { "the weight {@weight} at position {@position} is negative" }
}

// List each new public call in `call_each`, in test/no_panics_or_allocation.sh.

// Splits an amount in proportion to the weights, and writes one share for each. A share's exact
// part is rounded toward zero, and the units still missing go to those that lost the largest
// fractions, or to the earlier of equal ones. The bounds then apply to each share.
//
// Returns the leftover, which is the amount minus the sum of the shares. A failure leaves `shares`
// as it was.
pub fn Bounds.split(self, amount: Int, weights: [Int], edit shares: [Int]) -> i128
    fails SizeMismatch | NegativeWeight | DivisionByZero | OutOfRange {
  spec has_room = (old shares).size == weights.size
  spec unbounded = true_shares(amount, weights)

  claim if not has_room {
    fails SizeMismatch
  } else if any weight in weights { weight < 0 } {
    fails NegativeWeight
  } else if weights.sum() == 0 {
    fails DivisionByZero
  } else if @rejects_any(unbounded) {
    fails OutOfRange
  } else {
    succeeds
  }

  claim if fails SizeMismatch(e) { e.room == shares.size and e.weights == weights.size }
  claim if fails NegativeWeight(e) { e.reports_first(weights) }
  claim if fails OutOfRange(e) { e.reports_first(self, unbounded) }
  claim if fails { shares == old shares }
  claim if succeeds { @bounds_each(unbounded, shares) }
  claim if succeeds { shares.sum() + result == amount }
  claim if succeeds and every share in unbounded { @low <= share <= @high } { result == 0 }
  claim never allocates

  if shares.size != weights.size {
    fail SizeMismatch { room: shares.size, weights: weights.size }
  }

  if weights.find_where(weight => weight < 0) is some(position) {
    fail NegativeWeight { weight: weights[position], position }
  }

  total = weights.sum(weight => i128(weight))
  if total == 0 { fail DivisionByZero {} }

  rate = Rate { amount: u64(i128(amount).abs()), total }
  cutoff = find_cutoff(rate, weights)
  proof cutoff_gives_true_shares(amount, weights, cutoff.threshold, cutoff.ties_end)
  @fill(edit shares, amount, proof_only(unbounded), at => {
    part = rate.part(weights[at])
    (part.whole + Int(cutoff.admits(part.fraction, at))) * amount.sign()
  })
}

// Splits an amount into as many shares as there's room for, as if each had a weight of 1. Returns
// the leftover, which is the amount minus the sum of the shares. A failure leaves `shares` as it
// was.
pub fn Bounds.split_equally(self, amount: Int, edit shares: [Int]) -> i128
    fails DivisionByZero | OutOfRange {
  spec unbounded = true_shares(amount, ones((old shares).size))

  claim if shares.size == 0 {
    fails DivisionByZero
  } else if @rejects_any(unbounded) {
    fails OutOfRange
  } else {
    succeeds
  }

  claim if fails OutOfRange(e) { e.reports_first(self, unbounded) }
  claim if fails { shares == old shares }
  claim if succeeds { @bounds_each(unbounded, shares) }
  claim if succeeds { shares.sum() + result == amount }
  claim if succeeds and every share in unbounded { @low <= share <= @high } { result == 0 }
  claim never allocates

  if shares.is_empty() { fail DivisionByZero {} }

  // Every share loses the same fraction, so the missing units go to the first ones.
  whole = amount / shares.size
  missing = (amount % shares.size).abs()
  proof equal_weights_tie(amount, shares.size, whole, missing)
  @fill(
    edit shares,
    amount,
    proof_only(unbounded),
    at => i128(whole) + if at < missing { amount.sign() } else { 0 },
  )
}

// Applies the bounds to the true share at each position, and returns what's left of the amount.
fn Bounds.fill(
  self,
  edit shares: [Int],
  amount: Int,
  unbounded: ProofOnly<List<Int>>,
  share_at: fn(Int) -> i128,
) -> i128 fails OutOfRange {
  proved require unbounded.size == shares.size and unbounded.sum() == amount
  proved require every at in 0..shares.size { share_at(at) == unbounded[at] }

  claim fails == @rejects_any(unbounded)
  claim if fails OutOfRange(e) { e.reports_first(self, unbounded) and shares == old shares }
  claim if succeeds {
    @bounds_each(unbounded, shares) and shares.sum() + result == amount
  }

  claim if succeeds and every share in unbounded { @low <= share <= @high } { result == 0 }

  // Any rejection has to come before the first share is written.
  if @mode == :reject {
    for at in 0..shares.size {
      invariant every done in 0..at { not @rejects(unbounded[done]) }

      _ = @convert(share_at(at))
    }
  }

  var leftover = i128(amount)
  for at in 0..shares.size {
    invariant every done in 0..at { shares[done] == @bound(unbounded[done]) }

    // The shares so far and the leftover always add up to the amount.
    invariant leftover == amount - shares[..at].sum()

    shares[at] = @convert(share_at(at))
    leftover -= shares[at]
  }

  prove if every share in unbounded { @low <= share <= @high } { shares == unbounded }
  leftover
}

// The size of an amount, and the total of the weights that it's spread over.
type Rate { amount: u64, total: i128 } where amount <= 1 << 63 and 0 < total < 1 << 126

// An exact part, which is `whole` units and `fraction` over the total of the weights.
type Part { whole: i128, fraction: i128 }

fn Rate.part(self, weight: Int) -> Part {
  require weight >= 0
  claim result.whole == whole_units(@amount, weight, @total)
  claim result.fraction == lost_fraction(@amount, weight, @total)

  product = i128(@amount) * u64(weight)
  Part { whole: product / @total, fraction: product % @total }
}

// The same as a part's `fraction`. The search needs nothing else, and this saves it a division.
fn Rate.fraction(self, weight: Int) -> i128 {
  require weight >= 0
  claim result == lost_fraction(@amount, weight, @total)

  i128(@amount) * u64(weight) % @total
}

// The claims above are written in terms of these definitions, which are never compiled.
//
// A user's claims can pass arguments by label, so these parameters' names are public too. That's
// why three of them still call the unbounded true shares `exact`, though those have been rounded.

// Whether there's something to split by, and no weight is negative.
pub spec fn can_split(weights: [Int]) -> Bool {
  weights.sum() > 0 and every weight in weights { weight >= 0 }
}

// The shares before the bounds are applied.
pub spec fn true_shares(amount: Int, weights: [Int]) -> [Int] {
  claim result.size == weights.size
  claim every at in 0..weights.size { result[at] == true_share(amount, weights, at) }

  range_list(0, weights.size).map(at => true_share(amount, weights, at))
}

pub spec fn true_share(amount: Int, weights: [Int], at: Int) -> Int {
  if not (0 <= at < weights.size) { return 0 }

  twin = max(amount, -amount)
  gets_a_unit = place_in_line(lost_fractions(twin, weights), at) < missing_units(twin, weights)
  share = whole_units(twin, weights[at], weights.sum()) + Int(gets_a_unit)
  if amount < 0 { -share } else { share }
}

// An exact part, rounded down.
pub spec fn whole_units(amount: Int, weight: Int, total: Int) -> Int {
  if total > 0 { (amount * weight).floor_div(total) } else { 0 }
}

// The fraction that rounding takes off an exact part, times the total.
pub spec fn lost_fraction(amount: Int, weight: Int, total: Int) -> Int {
  amount * weight - whole_units(amount, weight, total) * total
}

// The fraction that each share lost. This list is the only thing that we name `lost`.
pub spec fn lost_fractions(amount: Int, weights: [Int]) -> [Int] {
  weights.map(weight => lost_fraction(amount, weight, weights.sum()))
}

pub spec fn missing_units(amount: Int, weights: [Int]) -> Int {
  amount - weights.sum(weight => whole_units(amount, weight, weights.sum()))
}

// How many shares come before this one in the line for the missing units: those that lost more, and
// the earlier ones that lost as much.
pub spec fn place_in_line(lost: [Int], at: Int) -> Int {
  require 0 <= at < lost.size

  lost.count(each => each > lost[at]) + lost[..at].count(each => each == lost[at])
}

// The weights of an equal split.
pub spec fn ones(count: Int) -> [Int] { range_list(0, count).map(_ => 1) }

pub spec fn Bounds.rejects_any(self, exact: [Int]) -> Bool {
  any share in exact { @rejects(share) }
}

// Whether `shares` are the true shares `exact`, with the bounds applied once to each.
pub spec fn Bounds.bounds_each(self, exact: [Int], shares: [Int]) -> Bool {
  shares.size == exact.size and every at in 0..exact.size { shares[at] == @bound(exact[at]) }
}

// Whether this failure is for the first true share that the bounds reject.
pub spec fn OutOfRange.reports_first(self, bounds: Bounds, exact: [Int]) -> Bool {
  exact.find_where(share => bounds.rejects(share)) is some(at) and @reports(bounds, exact[at])
}

// Whether this failure holds the first negative weight, and its position.
pub spec fn NegativeWeight.reports_first(self, weights: [Int]) -> Bool {
  0 <= @position < weights.size
    and @weight == weights[@position]
    and @weight < 0
    and every earlier in weights[..@position] { earlier >= 0 }
}
