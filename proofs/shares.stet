// Why the true shares add up, and why a cutoff picks the same shares as sorting would.
part of bounded

// The lost fractions come to just the missing units, and each is less than one unit.
proof fn few_units_are_missing(amount: Int, weights: [Int]) {
  require can_split(weights)

  spec lost = lost_fractions(amount, weights)

  claim every each in lost { 0 <= each < weights.sum() }
  claim lost.sum() == missing_units(amount, weights) * weights.sum()
  claim 0 <= missing_units(amount, weights) <= lost.count(each => each > 0)

  total = weights.sum()
  parts_add_up(amount, weights, total)
  sum_of_small_numbers(lost, total)
}

proof fn parts_add_up(amount: Int, weights: [Int], total: Int) {
  claim weights.map(weight => lost_fraction(amount, weight, total)).sum()
    == amount * weights.sum() - weights.sum(weight => whole_units(amount, weight, total)) * total
}

proof fn sum_of_small_numbers(numbers: [Int], limit: Int) {
  require every number in numbers { 0 <= number < limit }
  claim 0 <= numbers.sum() <= numbers.count(each => each > 0) * limit
}

// A cutoff that admits one share for each missing unit gives the true shares, and they add up.
proof fn cutoff_gives_true_shares(amount: Int, weights: [Int], threshold: Int, ties_end: Int) {
  require can_split(weights), 0 <= ties_end <= weights.size

  spec twin = max(amount, -amount)
  spec lost = lost_fractions(twin, weights)
  spec unbounded = true_shares(amount, weights)

  require admitted(lost, threshold, ties_end) == missing_units(twin, weights)

  claim every at in 0..weights.size {
    unbounded[at] == signed_like(
      amount,
      whole_units(twin, weights[at], weights.sum())
        + Int(is_admitted(lost, threshold, ties_end, at)),
    )
  }

  claim unbounded.sum() == amount

  prove every at in 0..lost.size {
    is_admitted(lost, threshold, ties_end, at)
      == (place_in_line(lost, at) < missing_units(twin, weights))
  } by {
    cutoff_follows_the_line(lost, threshold, ties_end, at)
  }

  wholes = weights.map(weight => whole_units(twin, weight, weights.sum()))
  first_shares_add_up(amount, unbounded, wholes, lost, threshold, ties_end, weights.size)
}

// The shares that a cutoff admits are the first ones in line.
proof fn cutoff_follows_the_line(lost: [Int], threshold: Int, ties_end: Int, at: Int) {
  require 0 <= ties_end <= lost.size, 0 <= at < lost.size
  claim is_admitted(lost, threshold, ties_end, at)
    == (place_in_line(lost, at) < admitted(lost, threshold, ties_end))

  if lost[at] > threshold {
    larger_losses_come_first(lost, lost[at], threshold)
  } else if lost[at] < threshold {
    larger_losses_come_first(lost, threshold, lost[at])
  }
}

proof fn larger_losses_come_first(lost: [Int], larger: Int, smaller: Int) {
  require larger > smaller
  claim lost.count(each => each > larger) + lost.count(each => each == larger)
    <= lost.count(each => each > smaller)
}

proof fn first_shares_add_up(
  amount: Int,
  unbounded: [Int],
  wholes: [Int],
  lost: [Int],
  threshold: Int,
  ties_end: Int,
  count: Int,
) {
  require unbounded.size == lost.size,
    wholes.size == lost.size,
    0 <= count <= lost.size,
    0 <= ties_end <= lost.size
  require every at in 0..lost.size {
    unbounded[at]
      == signed_like(amount, wholes[at] + Int(is_admitted(lost, threshold, ties_end, at)))
  }

  decreases count
  claim unbounded[..count].sum() == signed_like(
    amount,
    wholes[..count].sum()
      + lost[..count].count(each => each > threshold)
      + lost[..min(count, ties_end)].count(each => each == threshold),
  )

  if count > 0 {
    first_shares_add_up(amount, unbounded, wholes, lost, threshold, ties_end, count - 1)
  }
}

// The units run out before they reach a share that lost nothing.
internal proof fn whole_parts_get_no_unit(amount: Int, weights: [Int], at: Int) {
  require can_split(weights), 0 <= at < weights.size

  spec lost = lost_fractions(amount, weights)

  claim if lost[at] == 0 { place_in_line(lost, at) >= missing_units(amount, weights) }

  few_units_are_missing(amount, weights)
}

internal proof fn the_line_is_in_order(lost: [Int], first: Int, second: Int) {
  require 0 <= first < lost.size, 0 <= second < lost.size
  claim if lost[first] > lost[second] or (lost[first] == lost[second] and first < second) {
    place_in_line(lost, first) < place_in_line(lost, second)
  }

  cutoff_follows_the_line(lost, lost[second], second, first)
}

// With equal weights every share loses the same fraction, which is then the cutoff's threshold.
proof fn equal_weights_tie(amount: Int, count: Int, whole: Int, missing: Int) {
  require 0 <= missing < count, max(amount, -amount) == signed_like(amount, whole) * count + missing

  spec unbounded = true_shares(amount, ones(count))

  claim every at in 0..count {
    unbounded[at] == whole + signed_like(amount, Int(at < missing))
  }

  claim unbounded.sum() == amount

  twin = max(amount, -amount)
  weights = ones(count)
  prove weights.sum() == count
  prove whole_units(twin, 1, count) == signed_like(amount, whole)
  prove lost_fraction(twin, 1, count) == missing
  prove weights.sum(weight => whole_units(twin, weight, count))
    == signed_like(amount, whole) * count

  cutoff_gives_true_shares(amount, weights, missing, missing)
}

spec fn signed_like(amount: Int, size: Int) -> Int {
  if amount < 0 { -size } else { size }
}
