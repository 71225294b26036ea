// What holds in every mode, and what rejecting and clamping do to a true result.
part of proved

// No result is outside the range.
pub proof fn results_are_in_range(bounds: Bounds, true_result: Int) {
  claim bounds.rejects(true_result) or bounds.low <= bounds.bound(true_result) <= bounds.high
}

// A result that fits is returned as it is, whatever the mode.
pub proof fn modes_agree_when_it_fits(bounds: Bounds, true_result: Int) {
  require bounds.low <= true_result <= bounds.high
  claim not bounds.rejects(true_result) and bounds.bound(true_result) == true_result
}

// Rejecting never passes off another number as the true result, and no other mode refuses one.
pub proof fn only_rejecting_refuses(bounds: Bounds, true_result: Int) {
  claim if bounds.mode == :reject {
    bounds.rejects(true_result) or bounds.bound(true_result) == true_result
  }

  claim if bounds.mode != :reject { not bounds.rejects(true_result) }
}

// No number in the range is nearer to the true result than the clamped one.
pub proof fn clamping_gives_the_nearest(bounds: Bounds, true_result: Int, other: Int) {
  require bounds.mode == :clamp, bounds.low <= other <= bounds.high
  claim distance(bounds.bound(true_result), true_result) <= distance(other, true_result)
}
