// Splits amounts by a million weights, checks the shares, and expects each split to be quick.
// test/million.sh runs it in each kind of build.
import bounded { Bounds, OutOfRange }
import random
import ./timing { count, least, most, timed, timed_split }

const payout = 1_000_000_000_001

fn expect_shares(shares: [Int], share_at: fn(Int) -> Int) {
  if shares != List.filled_by(count, at => share_at(at)) { panic("a share is wrong") }
}

fn split_by_equal_weights() {
  paid = timed_split("equal holdings", payout, List.filled(count, 1_000_000_000))
  expect_shares(paid, at => if at == 0 { 1_000_001 } else { 1_000_000 })

  largest = List.filled(count, most)
  few = timed_split("100 by the largest weights", 100, largest)
  expect_shares(few, at => if at < 100 { 1 } else { 0 })

  lowest = timed_split("the least amount by the largest weights", least, largest)
  expect_shares(lowest, at => if at < 775_808 { -9_223_372_036_855 } else { -9_223_372_036_854 })

  highest = timed_split("the greatest amount by the largest weights", most, largest)
  expect_shares(highest, at => if at < 775_807 { 9_223_372_036_855 } else { 9_223_372_036_854 })
}

fn split_by_unequal_weights() {
  rising = timed_split("rising weights", 500_000, List.filled_by(count, at => at + 1))
  expect_shares(rising, at => if at < 500_000 { 0 } else { 1 })

  // Neighbors' fractions differ by less than one part in 2^63.
  close = timed_split("large weights, one apart", 3, List.filled_by(count, at => most - at))
  expect_shares(close, at => if at < 3 { 1 } else { 0 })

  four = timed_split("four sizes", payout, List.filled_by(count, at => (at % 4 + 1) * 1_000_000))
  expect_shares(four, at => if at == 3 { 1_600_001 } else { (at % 4 + 1) * 400_000 })

  eight = timed_split("eight sizes", most, List.filled_by(count, at => most >> (at % 8 * 9)))
  repeated = [73_642_861_106_762, 143_833_713_099, 280_925_221, 548_682, 1072, 2, 0, 0]
  expect_shares(eight, at => repeated[at % 8] + Int(at % 8 == 0 and at / 8 < 25_807))

  // These tie too, but in an order that the processor can't predict.
  var rng = random.new(1)
  _ = timed_split(
    "a few sizes, mixed",
    most,
    List.filled_by(count, _ => most >> (rng.below(8) * 9)),
  )
  _ = timed_split("random weights", most, List.filled_by(count, _ => rng.below(most)))
}

// Only the first true share is over the cap, and only by the unit that was missing.
fn split_with_a_cap() {
  weights = List.filled(count, 1_000_000_000)
  var shares = List.filled(count, 7)
  rejected: i128? = timed("equal holdings, rejected", () => {
    _ = Bounds(0, 1_000_000, :reject).split(payout, weights, edit shares) catch OutOfRange(e) {
      return some(e.value)
    }

    none
  })

  if rejected != 1_000_001 { panic("the first share wasn't rejected") }
  expect_shares(shares, _ => 7)

  capped = Bounds(0, 1_000_000, :clamp)
  leftover = timed("equal holdings, clamped", () => capped.split(payout, weights, edit shares))
  if leftover != 1 { panic("the leftover is wrong") }
  expect_shares(shares, _ => 1_000_000)
}

fn main() {
  split_by_equal_weights()
  split_by_unequal_weights()
  split_with_a_cap()
}
