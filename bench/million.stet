// Splits amounts by a million weights, checks the shares, and expects each split to be quick.
// test/million.sh runs it.
import bounded { Bounds }
import random

const count = 1_000_000
const least = Int.min_value()
const most = Int.max_value()
const widest = Bounds(least, most, :reject)

// The slowest split takes 1.5 s on a quiet machine, and the tests may share a slower one.
const time_limit = 10s

fn timed_split(name: Str, amount: Int, weights: [Int]) -> List<Int> {
  var shares = List.filled(weights.size, 7)
  start = Clock.monotonic()
  leftover = widest.split(amount, weights, edit shares)
  elapsed = Clock.monotonic() - start
  Console.print("{name}: {elapsed.ms()} ms")

  if elapsed > time_limit { panic("a split was too slow") }
  if leftover != 0 or shares.sum() != amount { panic("the shares don't add up") }
  shares
}

fn expect_shares(shares: [Int], share_at: fn(Int) -> Int) {
  if shares != List.filled_by(count, at => share_at(at)) { panic("a share is wrong") }
}

fn main() {
  rising = timed_split("rising weights", 500_000, List.filled_by(count, at => at + 1))
  expect_shares(rising, at => if at < 500_000 { 0 } else { 1 })

  // This is the slowest kind: the total is as wide as it can be, and the fractions all tie, so the
  // search for the cutoff can't stop early.
  tied = timed_split("the largest weights", least, List.filled(count, most))
  expect_shares(tied, at => if at < 775_808 { -9_223_372_036_855 } else { -9_223_372_036_854 })

  // Neighbors' fractions differ by less than one part in 2^63.
  close = timed_split("large weights, one apart", 3, List.filled_by(count, at => most - at))
  expect_shares(close, at => if at < 3 { 1 } else { 0 })

  // These tie too, but in an order that the processor can't predict.
  var rng = random.new(1)
  _ = timed_split(
    "a few sizes, mixed",
    most,
    List.filled_by(count, _ => most >> (rng.below(8) * 9)),
  )
  _ = timed_split("random weights", most, List.filled_by(count, _ => rng.below(most)))
}
