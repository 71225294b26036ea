// Times a split of a million weights, and stops the program if it's too slow.
import bounded { Bounds }

pub const count = 1_000_000
pub const least = Int.min_value()
pub const most = Int.max_value()

const widest = Bounds(least, most, :reject)
const time_limit = 10s

pub fn timed<T: Owned, E>(name: Str, split: fn() -> T fails E) -> T fails E {
  start = Clock.monotonic()
  answer = split()
  elapsed = Clock.monotonic() - start
  Console.print("{name}: {elapsed.ms()} ms")

  if elapsed >= time_limit { panic("a split was too slow") }
  answer
}

// Returns the true shares.
pub fn timed_split(name: Str, amount: Int, weights: [Int]) -> List<Int> {
  var shares = List.filled(weights.size, 7)
  leftover = timed(name, () => widest.split(amount, weights, edit shares))
  if leftover != 0 or shares.sum() != amount { panic("the shares don't add up") }
  shares
}
