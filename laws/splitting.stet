// A split's true shares are fair.
part of proved

// A true share is less than one unit from its exact part, so a weight of 0 gets nothing. Nobody is
// charged by a payout, or paid by a charge.
pub proof fn a_true_share_is_near_its_exact_part(amount: Int, weights: [Int], at: Int) {
  require can_split(weights), 0 <= at < weights.size

  spec share = true_share(amount, weights, at)

  claim -weights.sum() < excess(amount, weights, at) < weights.sum()
  claim if weights[at] == 0 { share == 0 }
  claim if amount < 0 { share <= 0 } else { share >= 0 }

  bounded.whole_parts_get_no_unit(max(amount, -amount), weights, at)
}

// If one share was rounded up and another wasn't, the first had the larger fraction, or had an
// equal one and came earlier.
pub proof fn units_go_to_the_largest_fractions(amount: Int, weights: [Int], up: Int, down: Int) {
  require amount >= 0, can_split(weights), 0 <= up < weights.size, 0 <= down < weights.size
  require excess(amount, weights, up) > 0, excess(amount, weights, down) <= 0

  spec up_fraction = weights.sum() - excess(amount, weights, up)
  spec down_fraction = -excess(amount, weights, down)

  claim up_fraction > down_fraction or (up_fraction == down_fraction and up < down)

  bounded.the_line_is_in_order(bounded.lost_fractions(amount, weights), down, up)
}

// One refund of the whole amount undoes its charge line by line. So the law above covers negative
// amounts too.
pub proof fn a_refund_mirrors_its_charge(amount: Int, weights: [Int], at: Int) {
  require can_split(weights), 0 <= at < weights.size
  claim true_share(-amount, weights, at) == -true_share(amount, weights, at)
}

// A larger weight never has a true share that's nearer to zero.
pub proof fn a_larger_weight_never_gets_less(
  amount: Int,
  weights: [Int],
  larger: Int,
  smaller: Int,
) {
  require can_split(weights), 0 <= larger < weights.size, 0 <= smaller < weights.size
  require weights[larger] > weights[smaller]
  claim distance(true_share(amount, weights, larger), 0)
    >= distance(true_share(amount, weights, smaller), 0)

  twin = max(amount, -amount)
  a_true_share_is_near_its_exact_part(twin, weights, smaller)
  scaling_keeps_order(weights[smaller], weights[larger], twin)
  bounded.the_line_is_in_order(bounded.lost_fractions(twin, weights), larger, smaller)
}

// How far a true share is above its exact part, times the total of the weights.
spec fn excess(amount: Int, weights: [Int], at: Int) -> Int {
  require 0 <= at < weights.size

  true_share(amount, weights, at) * weights.sum() - amount * weights[at]
}
