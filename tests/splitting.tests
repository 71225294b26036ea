// Splits amounts as a user's program does, with only what the package makes public.
import bounded { Bounds, DivisionByZero, Mode, NegativeWeight, OutOfRange, SizeMismatch }
import ./extremes { least, most, widest }

// These return the shares and the leftover.
fn by_weights(bounds: Bounds, amount: Int, weights: [Int]) -> (List<Int>, i128) {
  var shares = List.filled(weights.size, 7)
  leftover = bounds.split(amount, weights, edit shares)
  (shares, leftover)
}

fn equally(bounds: Bounds, amount: Int, count: Size) -> (List<Int>, i128) {
  var shares = List.filled(count, 7)
  leftover = bounds.split_equally(amount, edit shares)
  (shares, leftover)
}

test "an equal split gives the missing units to the first shares" {
  expect equally(widest(:reject), 100, 3) == ([34, 33, 33], 0)
  expect equally(widest(:reject), -100, 3) == ([-34, -33, -33], 0)
  expect equally(widest(:reject), 2, 5) == ([1, 1, 0, 0, 0], 0)
}

test "the least and the greatest amounts can be split equally" {
  expect equally(widest(:reject), least, 1) == ([least], 0)
  expect equally(widest(:reject), most, 2) == ([1 << 62, (1 << 62) - 1], 0)
}

test "a leftover can be too large for 64 bits" {
  expect equally(Bounds(most, most, :clamp), 0, 3) == ([most, most, most], -27670116110564327421)
}

test "an equal split into no room is division by zero" {
  expect equally(widest(each(Mode.all)), each(5, 0), 0) fails DivisionByZero
}

test "an equal split that's rejected at its last share writes none" {
  var shares = [7, 8, 9]
  expect Bounds(34, 40, :reject).split_equally(101, edit shares) fails OutOfRange {
    value: 33,
    low: 34,
    high: 40,
  }

  expect shares == [7, 8, 9]
}

test "the missing units go to the shares that lost the most" {
  expect by_weights(widest(:reject), 10, [13, 42, 45]) == ([1, 4, 5], 0)
  expect by_weights(widest(:reject), 10, [45, 13, 42]) == ([5, 1, 4], 0)
  expect by_weights(widest(:reject), -10, [13, 42, 45]) == ([-1, -4, -5], 0)
}

test "among equal fractions the earlier share comes first, whatever its weight" {
  expect by_weights(widest(:reject), 2, [0, 1, 3]) == ([0, 1, 1], 0)
  expect by_weights(widest(:reject), 2, [0, 3, 1]) == ([0, 2, 0], 0)
}

test "amounts and weights can be as large as an Int, and their total larger" {
  expect by_weights(widest(:reject), least, [most, most, most])
    == ([-3074457345618258603, -3074457345618258603, -3074457345618258602], 0)
  expect by_weights(widest(:reject), least, [0, 5]) == ([0, least], 0)
  expect by_weights(widest(:reject), most, [most - 1, most])
    == ([4611686018427387903, 4611686018427387904], 0)
}

test "a larger amount can give someone a smaller share" {
  expect by_weights(widest(:reject), 10, [6, 6, 2]) == ([4, 4, 2], 0)
  expect by_weights(widest(:reject), 11, [6, 6, 2]) == ([5, 5, 1], 0)
}

test "two refunds of half a charge needn't undo it line by line" {
  expect equally(widest(:reject), 100, 3) == ([34, 33, 33], 0)
  expect equally(widest(:reject), -50, 3) == ([-17, -17, -16], 0)
}

test "one list can be both the weights and the room" {
  var lines: List<Int> = [13, 42, 45]
  expect widest(:reject).split(10, lines, edit lines) == 0
  expect lines == [1, 4, 5]
}

test "what the bounds take from a share goes to the leftover" {
  expect by_weights(widest(:reject), 101, [1, 5, 6]) == ([8, 42, 51], 0)
  expect by_weights(Bounds(0, 40, :clamp), 101, [1, 5, 6]) == ([8, 40, 40], 13)
  expect by_weights(Bounds(0, 40, :wrap), 101, [1, 5, 6]) == ([8, 1, 10], 82)
}

test "a refund that's clamped or wrapped has a negative leftover" {
  expect by_weights(Bounds(-40, 0, :clamp), -101, [1, 5, 6]) == ([-8, -40, -40], -13)
  expect by_weights(Bounds(-40, 0, :wrap), -101, [1, 5, 6]) == ([-8, -1, -10], -82)
}

test "an equal split wraps each share after it's given its missing unit" {
  expect equally(Bounds(1, 12, :wrap), 38, 3) == ([1, 1, 12], 24)
}

test "the first share that's out of range is rejected, and none is written" {
  var shares = [7, 7, 7]
  expect Bounds(0, 40, :reject).split(101, [1, 5, 6], edit shares) fails OutOfRange {
    value: 42,
    low: 0,
    high: 40,
  }

  expect shares == [7, 7, 7]
}

test "a negative weight is reported even if the total is positive" {
  expect by_weights(widest(:reject), 101, [1, -5, 6]) fails NegativeWeight {
    weight: -5,
    position: 1,
  }
}

test "the bounds apply even to a true share of 0" {
  expect by_weights(Bounds(5, 40, :clamp), 10, [0, 1]) == ([5, 10], -5)
}

test "a long list's weights of 0 get nothing, though they come first" {
  weights = List.filled(597, 0) + [1, 1, 1]
  expect by_weights(widest(:reject), 100, weights) == (List.filled(597, 0) + [34, 33, 33], 0)
}

test "a long list's ties go to the earlier shares, and a later one can be rejected" {
  weights = List.filled(600, 3)
  expect by_weights(widest(:reject), 1000, weights)
    == (List.filled(400, 2) + List.filled(200, 1), 0)

  var shares = List.filled(600, 7)
  expect Bounds(2, 9, :reject).split(1000, weights, edit shares) fails OutOfRange { value: 1, .. }
  expect shares == List.filled(600, 7)
}

test "the wrong room is reported before the first negative weight, and that before a total of 0" {
  bounds = widest(each(Mode.all))
  var four = [7, 7, 7, 7], two = [7, 7]
  expect bounds.split(100, [1, 1, -2, -3], edit four) fails NegativeWeight {
    weight: -2,
    position: 2,
  }

  expect bounds.split(100, [1, 1, -2, -3], edit two) fails SizeMismatch { room: 2, weights: 4 }
  expect bounds.split(100, [1, -1], edit two) fails NegativeWeight { weight: -1, position: 1 }
  expect bounds.split(100, [], edit two) fails SizeMismatch { room: 2, weights: 0 }
  expect four == [7, 7, 7, 7] and two == [7, 7]
}

test "no weight to split by is division by zero" {
  bounds = widest(each(Mode.all))
  expect by_weights(bounds, 0, [0, 0]) fails DivisionByZero
  expect by_weights(bounds, 5, []) fails DivisionByZero
}

test "a split's failure says what went wrong" {
  expect "{SizeMismatch { room: 2, weights: 4 }}"
    == "the room's size is 2, but the number of weights is 4"
  expect "{NegativeWeight { weight: -2, position: 3 }}" == "the weight -2 at position 3 is negative"
}
