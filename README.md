# bounded
This Stet package does integer arithmetic over a range that you choose. Each call works out the true
result, as unlimited integers would, and only then rejects, clamps or wraps it. So you can clip
audio samples, count round a clock, or prorate and split money, and nothing overflows along the way.

## Getting started
In an empty folder, make a program and add the package. Write this folder's path in place of `DIR`.

```sh
stet new . tool empty
stet add DIR local/bounded
```

Put this in src/main.stet:

```stet
import local/bounded { Bounds }

const sample = Bounds(-32_768, 32_767, :clamp)
const hour = Bounds(1, 12, :wrap)
const cents = Bounds(0, Int.max_value(), :reject)

fn main() {
  Console.print("Clipped: {sample.add(30_000, 10_000)}")
  Console.print("Five hours after 9: {hour.add(9, 5)}")

  // The product doesn't fit in 64 bits, but the answer does.
  charge = cents.mul_div(1_000_000_000_000, 10_512_000, 31_536_000, :half_even)
  Console.print("A third of a year: {charge}")

  _ = cents.sub(500, 700) catch problem { Console.print("Rejected: {problem}") }
}
```

Then `stet run` prints:

```text
Clipped: 32767
Five hours after 9: 2
A third of a year: 333333333333
Rejected: -200 is outside the range from 0 to 9223372036854775807
```

The program in demo/main.stet also shows how to tell the failures apart.

## Calls
A range includes both its ends, which can be any Ints (signed, 64 bits). Values are plain Ints, and
an operand needn't be in the range, since only the result is bounded.

| Call | What it gives |
|-|-|
| `Bounds(low, high, mode)` | Bounds, or the failure `EmptyRange` if `low > high`, which in a `const` stops the build |
| `add(a, b)`, `sub(a, b)`, `neg(a)`, `mul(a, b)` | a + b, a - b, -a and a × b |
| `div(a, divisor, rounding)` | a / divisor |
| `mul_div(a, b, divisor, rounding)` | a × b / divisor, from the whole product, rounded once |
| `mul_div_to_step(a, b, divisor, step, rounding)` | The same fraction, rounded once to a multiple of the step |
| `convert(value)` | Any integer, even a u64 or an i128, brought into the range |
| `has(value)` | Whether an integer is in the range |
| `split(amount, weights, edit shares)`, `split_equally(amount, edit shares)` | Shares of an amount, and the leftover |

| Mode | A result outside the range |
|-|-|
| `:reject` | fails with `OutOfRange`, which holds that result and the range's ends |
| `:clamp` | becomes the nearer end. So the order of several calls can matter |
| `:wrap` | goes round as on a clock, where the number after `high` is `low` |

A divisor or a step of 0 fails with `DivisionByZero` in every mode. Nothing else makes a clamping or
wrapping call fail, apart from a split's bad weights or room.

### Rounding
Each `div`, `mul_div` or `mul_div_to_step` names one of the rules of Stet's own `Round`.

| Rule | Rounds | 5 / 2 | -5 / 2 | 7 / 2 |
|-|-|-:|-:|-:|
| `:floor` | toward negative infinity | 2 | -3 | 3 |
| `:ceiling` | toward positive infinity | 3 | -2 | 4 |
| `:down` | toward 0, as `/` does | 2 | -2 | 3 |
| `:up` | away from 0 | 3 | -3 | 4 |
| `:half_down` | to the nearest, and ties toward 0 | 2 | -2 | 3 |
| `:half_up` | to the nearest, and ties away from 0 | 3 | -3 | 4 |
| `:half_even` | to the nearest, and ties to the even one | 2 | -2 | 4 |

With a step, such as 5 cents or 15 minutes, the rule chooses between the neighboring multiples. They
are counted from 0, and the step's sign makes no difference. `:half_even` gives a tie to the one
that's an even number of steps from 0.

```stet
import local/bounded { Bounds }

// Ten days of a 30-day plan at 19.99 come to 666.33 cents, or 665 in cash.
expect Bounds(0, 1999, :reject).mul_div_to_step(1999, 10, 30, 5, :half_up) == 665
```

### Splitting
Each call rounds by itself, so three prorated thirds of 100 cents come to 99. For shares that add
up, use `split`. It writes one share for each weight into a list that you give it, called the room.
`split_equally` fills the room as if every weight were 1.

```stet
import local/bounded { Bounds }

test "a payout is split by holdings" {
  var shares = [0, 0, 0]
  expect Bounds(0, 1000, :reject).split(101, [1, 5, 6], edit shares) == 0
  expect shares == [8, 42, 51]

  // A cap of 40 leaves 13 to carry forward.
  expect Bounds(0, 40, :clamp).split(101, [1, 5, 6], edit shares) == 13
  expect shares == [8, 40, 40]
}
```

A share's *exact part* is the amount times its weight, over the total of the weights, which needn't
fit in an Int. Its *true share* starts as the exact part, rounded toward zero. The units still
missing go one each to the shares that lost the largest fractions, and among equal fractions to the
earlier. A negative amount gives the same true shares, negated, so one whole refund undoes its
charge line by line, if the range has both.

The bounds then apply to each true share by itself, even one of 0. The call returns the *leftover*,
which is the amount minus the shares that you got. It's an i128 that isn't bounded, and can be
negative.

A split reports the first of these failures that applies, and leaves the room as it was.

| Failure | When |
|-|-|
| `SizeMismatch { room, weights }` | The room and the list of weights have different sizes, which it holds |
| `NegativeWeight { weight, position }` | A weight is negative. It holds the first, and its position from 0 |
| `DivisionByZero` | The weights total 0, or there are none, or an equal split has no room |
| `OutOfRange` | The mode is `:reject`, and a true share is out of range. It holds the first |

### Saving
You can save bounds as JSON or as bytes, by themselves or in your own records and lists. Bounds that
you saved with an earlier version of the package still read as the same bounds.

```stet
import bytes { Bytes }
import json { Json }
import local/bounded { Bounds }

data Account is Json, Bytes { name: Text, limit: Bounds }

const account = Account { name: "x", limit: Bounds(0, 5, :reject) }
const saved = `{"name":"x","limit":{"low":0,"high":5,"mode":"reject"}}`

expect json.encode(account) == saved
expect json.decode<Account>(saved) == account
expect bytes.try_decode<Account>(bytes.encode(account)) == account
expect json.decode<Bounds>(`{"low":9,"high":5,"mode":"reject"}`) fails json.Error
```

The three fields are written in that order and read in any. Reading fails if the range is empty, an
end isn't a whole number that fits in an Int, a field is missing or the mode is unknown.
`json.decode` then fails with a `json.Error`, and either format's `try_decode` returns none.

## What's proved
These hold for every range, mode, rounding rule, operand, step and list of weights.

- **Bounds are what you asked for.** Making them fails exactly when `low > high`, and `EmptyRange`
  then holds both numbers.
- **You get the true result, with the bounds applied once,** as the table of modes says. So no
  result or share is outside the range, and one that fits is the same in every mode.
- **A calculation fails exactly when this page says.** `OutOfRange` holds the true result and the
  range's ends. A split reports the first failure that applies, with the details in its table, and
  leaves the room as it was.
- **Wrapping at each call equals wrapping once at the end,** in any formula of `add`, `sub`, `neg`,
  `mul` and `convert`.
- **Each rounding rule does what its table says,** with or without a step. With one, an answer that
  wasn't clamped or wrapped is a multiple of it, and a step of 1 gives just what `mul_div` does.
- **Prorating by `mul_div` stays within the amount.** `mul_div(amount, part, whole, rounding)`
  succeeds with a number from 0 to the amount, if the range has both of those, `whole` is positive,
  and `part` is from 0 to `whole`.
- **A split bounds the true shares, and loses nothing.** The shares and the leftover add up to the
  amount, and the leftover is 0 whenever every true share is in the range.
- **True shares are fair.** Each is less than one unit from its exact part, and the missing units go
  where Splitting says. A weight of 0 gets 0, a larger weight never gets a true share that's nearer
  to zero, and negating the amount negates each one.
- **Saved bounds read back the same,** from JSON and from bytes, and `json.decode` and
  `bytes.try_decode` never panic on any data. That's proved for bounds by themselves, a list of them
  and the Account above.
- **Each call in the table of calls ends, and never overflows, panics or allocates.** Allocation
  isn't checked in a JavaScript build. Working out your arguments isn't covered, as Limits explains.

The claims are beside the calls, in laws/ and in the scripts in test/. Their proofs assume the
claims of Stet's standard library.

That a range you read is never empty is checked on every read, by Stet's readers.

## What's only tested
- Each failure has the right text, and so do bounds.
- The compiler refuses each way that we know for your program to make an empty range.
- Reading refuses the bad data that this page lists, and accepts the spellings that it allows.
- The JSON and the bytes are just what earlier versions wrote, and those still read.
- A split of a million weights takes under 10 s in native, Wasm and JavaScript release builds.
- This page's examples run as shown, and the numbers in its table of rounding rules are right.

The tests also compare the arithmetic and the splits with a slow model in big integers. To check it
all, run `stet prove` and `stet test --scripts` in this folder.

## Limits
**Bounds and arithmetic**
- Arithmetic that you write in an argument, such as the product in `add(a * b, c)`, is Stet's own,
  and panics if it overflows.
- You can set `bounds.mode`, but can only read `bounds.low` and `bounds.high`, and can't write
  bounds as a record. To move an end, make new bounds.
- Bounds can't be generated for your tests. Take two Ints and a `Mode`, and call `Bounds(...)`.

**Steps**
- A multiple that's clamped or wrapped needn't be a multiple any more, so choose your ends to suit
  your step.
- Rounding to a step can go past the whole amount, as from 1003 to 1005.
- The fraction is rounded once, so 14.9 to the nearest 10 is 10. Using `mul_div`, `div` and `mul`
  would round twice, and by `:half_up` give 20.

**Splits**
- Partial refunds needn't undo a charge line by line. 100 in three is 34, 33 and 33, but two refunds
  of 50 return 34, 34 and 32.
- A larger amount can give someone a smaller share. By the weights 6, 6 and 2, 10 gives 4, 4 and 2,
  but 11 gives 5, 5 and 1.
- If one list is both the weights and the room, as in `split(10, lines, edit lines)`, the shares are
  right, but Stet copies the list first, and that allocates. To catch that, or any other allocation,
  write `claim never allocates` in your function.

**Saved bounds**
- Saving or reading bounds may allocate, and so may turning them or a failure into text.
- In JSON, an end with no point or exponent is safe with all of Stet's readers. `5.00` is always
  refused, and `5.0` reads as 5 unless the reader is strict, as `json.decode_strict` is.
- Another language's reader, such as JavaScript's `JSON.parse`, may round an end beyond 2^53.
- An extra field is refused in bytes. In JSON it's skipped, unless the reader is strict.
- Damaged bytes, or another type's, may read as other bounds with no error, though never as an empty
  range. Bytes have no checksum, and hold only a short hash of each name. So one flipped bit can
  move an end, and an unknown mode can pass for a known one, as `mode7631` does for `reject`.

## Speed
On one x86-64 machine, bench/main.stet measured 1 to 4 ns for a sum or a product, and 10 to 25 ns
for a call that divides. Wrapping a result divides unless the range's size is a power of two, and
that's slower for a result that's wider than 64 bits: such a call took 65 to 110 ns. On another
machine, `mul_div_to_step` took up to about twice as long as `mul_div`.

A split has nowhere to sort, so it searches for the shares that get the missing units, in several
passes over the weights. For 512 weights or more, it keeps 32 KB of counts on the stack, and from
512 to a million, the search is proved to take at most seven passes. These times are for release
builds on another x86-64 machine, with node 22 for Wasm and JavaScript:

| A million weights | Amount | Native | `--wasm` | `--js` |
|-|-|-:|-:|-:|
| From 1 to a million | 500,000 | 0.06 s | 0.07 s | 0.4 s |
| Each 10^9 | 10^12 + 1 | 0.04 s | 0.18 s | 1.6 s |
| Each 2^63 - 1 | 100 | 0.11 s | 0.28 s | 1.4 s |
| Each 2^63 - 1 | -2^63 or 2^63 - 1 | 0.11 s | 0.38 s | 2.8 s |
| From 2^63 - 1 downward | 3 | 0.15 s | 0.45 s | 2.2 s |
| 1, 2, 3 and 4 million, repeated | 10^12 + 1 | 0.07 s | 0.08 s | 2.4 s |
| Eight sizes from 2^63 - 1 to 0, repeated | 2^63 - 1 | 0.19 s | 0.41 s | 2.8 s |
| Random, up to 2^63 - 1 | 2^63 - 1 | 0.20 s | 0.51 s | 4.0 s |
| Near ties, built to need every pass | 1 - 2^63 | 0.24 s | 0.74 s | 6.2 s |

That machine's speed varies, and the slowest run of the last row took 8.2 s. slow/near_ties.sh,
which you run by hand, measures that row, and test/million.sh the others. They check the limit of
10 s, and nothing checks the other times. Natively, bench/short.stet measured 0.1 µs for a split by
3 random 16-bit weights, and 0.7 µs for 20.
