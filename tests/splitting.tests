// Splits amounts as a user's program does, with only what the package makes public.
import bounded { Bounds, DivisionByZero, Mode, OutOfRange }

const least = Int.min_value()
const most = Int.max_value()
const widest = Bounds(least, most, :reject)

// Returns the shares and the leftover.
fn equally(bounds: Bounds, amount: Int, count: Size) -> (List<Int>, i128) {
  var shares = List.filled(count, 7)
  leftover = bounds.split_equally(amount, edit shares)
  (shares, leftover)
}

test "an equal split gives the missing units to the first shares" {
  expect equally(widest, 100, 3) == ([34, 33, 33], 0)
  expect equally(widest, -100, 3) == ([-34, -33, -33], 0)
  expect equally(widest, 2, 5) == ([1, 1, 0, 0, 0], 0)
}

test "the least and the greatest amounts can be split equally" {
  expect equally(widest, least, 1) == ([least], 0)
  expect equally(widest, most, 2) == ([1 << 62, (1 << 62) - 1], 0)
}

test "a leftover can be too large for 64 bits" {
  expect equally(Bounds(most, most, :clamp), 0, 3) == ([most, most, most], -27670116110564327421)
}

test "an equal split into no room is division by zero" {
  expect equally(Bounds(least, most, each(Mode.all)), each(5, 0), 0) fails DivisionByZero
}

test "an equal split that's rejected at its last share writes none" {
  var shares = [7, 8, 9]
  expect Bounds(34, 40, :reject).split_equally(101, edit shares) fails OutOfRange {
    value: 33,
    low: 34,
    high: 40,
  }

  expect shares == [7, 8, 9]
}
