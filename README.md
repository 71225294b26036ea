# bounded
Integer arithmetic over a range that you choose. Each call works out the true result, as unlimited
integers would, and only then rejects, clamps or wraps it.

Add this folder to your program with `stet add DIR local/bounded`, and then:

```stet
import local/bounded { Bounds, OutOfRange }

const sample = Bounds(-32_768, 32_767, :clamp)
const hour = Bounds(1, 12, :wrap)
const cents = Bounds(0, Int.max_value(), :reject)

expect sample.add(30_000, 10_000) == 32_767
expect hour.add(9, 5) == 2
expect cents.sub(500, 700) fails OutOfRange { value: -200, .. }

// The product doesn't fit in 64 bits, but the answer does.
expect cents.mul_div(1_000_000_000_000, 10_512_000, 31_536_000, :half_even) == 333_333_333_333
```

demo/main.stet is a whole program, which also shows how to handle the failures.

## Calls
A range includes both its ends, which can be any Ints (signed, 64 bits). Values are plain Ints and
don't carry their bounds. An operand needn't be in the range, since only the result is bounded.

You can read `bounds.low` and `bounds.high`, but you can't set them, or write bounds as a record, so
a range is never empty. To move an end, make new bounds: `Bounds(bounds.low, high, bounds.mode)`.
Bounds can't be generated for your tests. There, use two Ints and a `Mode`, and call `Bounds(...)`.

| Call | What it gives |
|-|-|
| `Bounds(low, high, mode)` | Bounds, or the failure `EmptyRange` if `low > high`. In a `const`, that failure stops the build |
| `add(a, b)`, `sub(a, b)`, `neg(a)`, `mul(a, b)` | a + b, a - b, -a and a × b |
| `div(a, divisor, rounding)` | a / divisor |
| `mul_div(a, b, divisor, rounding)` | a × b / divisor, from the whole 128-bit product, rounded once |
| `mul_div_to_step(a, b, divisor, step, rounding)` | The same fraction, rounded once to a multiple of the step. See Rounding to a step |
| `convert(value)` | Any integer, even a u64 or an i128, brought into the range. To narrow a value, call this on the narrower bounds |
| `has(value)` | Whether an integer is in the range |
| `split(amount, weights, edit shares)`, `split_equally(amount, edit shares)` | Shares of an amount, and the leftover. See Splitting |

| Mode | A result outside the range |
|-|-|
| `:reject` | fails with `OutOfRange`, which holds that result and the range's ends |
| `:clamp` | becomes the nearer end. So the order of several calls can matter |
| `:wrap` | goes round as on a clock, where the number after `high` is `low` |

A divisor or a step of 0 fails with `DivisionByZero` in every mode. Nothing else makes a clamping or
wrapping call fail, apart from a split's bad weights or room.

## Rounding
Each `div`, `mul_div` or `mul_div_to_step` names one of the rules of Stet's own `Round`. There's no
default.

| Rule | Rounds | 5 / 2 | -5 / 2 | 7 / 2 |
|-|-|-:|-:|-:|
| `:floor` | toward negative infinity | 2 | -3 | 3 |
| `:ceiling` | toward positive infinity | 3 | -2 | 4 |
| `:down` | toward 0, as `/` does | 2 | -2 | 3 |
| `:up` | away from 0 | 3 | -3 | 4 |
| `:half_down` | to the nearest, and ties toward 0 | 2 | -2 | 3 |
| `:half_up` | to the nearest, and ties away from 0 | 3 | -3 | 4 |
| `:half_even` | to the nearest, and ties to the even one | 2 | -2 | 4 |

Each call rounds by itself, so the prorated shares of an amount needn't add up to that amount: three
thirds of 100 cents come to 99. For shares that do add up, split the amount.

## Rounding to a step
`mul_div_to_step` prorates an amount to a multiple of a step, such as 5 cents or 15 minutes. To
round a plain amount, multiply and divide by 1.

```stet
import local/bounded { Bounds }

const cents = Bounds(Int.min_value(), Int.max_value(), :reject)

// Cash is paid to the nearest 5 cents.
expect cents.mul_div_to_step(1002, 1, 1, 5, :half_up) == 1000
expect cents.mul_div_to_step(1003, 1, 1, 5, :half_up) == 1005

// Ten days of a 30-day plan at 19.99 come to 666.33 cents, or 665 in cash.
expect cents.mul_div_to_step(1999, 10, 30, 5, :half_up) == 665

// 14.9 is nearer to 10 than to 20.
expect cents.mul_div_to_step(149, 1, 10, 10, :half_up) == 10

// The nearest multiple is 100, which is then clamped.
expect Bounds(3, 99, :clamp).mul_div_to_step(98, 1, 1, 5, :half_up) == 99
```

The step is any Int but 0, and its sign makes no difference. Multiples are counted from 0, wherever
the range starts. Each rule chooses between neighboring multiples as it does between whole numbers,
and `:half_even` gives a tie to the one that's an even number of steps from 0.

The exact fraction is rounded once. So an answer can differ from what you'd get by `mul_div`, `div`
and `mul`, which round twice: by `:half_up`, they take 14.9 to 15, and then to 20.

The multiple is then bounded as any result is. Once it's clamped or wrapped it needn't be a multiple
any more, so choose your ends to suit your step.

## Splitting
`split` writes one share for each weight into room that you give it, and returns the leftover.
`split_equally` fills the room as if every weight were 1.

```stet
import local/bounded { Bounds, NegativeWeight, OutOfRange }

const cents = Bounds(Int.min_value(), Int.max_value(), :reject)

test "a discount is spread over an invoice's lines" {
  // The exact parts are 1.3, 4.2 and 4.5. Rounding them down leaves one cent, which goes to the
  // share that lost the most.
  var shares = [0, 0, 0]
  expect cents.split(10, [13, 42, 45], edit shares) == 0
  expect shares == [1, 4, 5]

  expect cents.split_equally(-100, edit shares) == 0
  expect shares == [-34, -33, -33]
}

test "a capped payout leaves something to carry forward" {
  // The true shares are 8, 42 and 51.
  var shares = [0, 0, 0]
  expect Bounds(0, 40, :clamp).split(101, [1, 5, 6], edit shares) == 13
  expect shares == [8, 40, 40]

  // A failure changes nothing.
  expect Bounds(0, 40, :reject).split(101, [1, 5, 6], edit shares)
    fails OutOfRange { value: 42, .. }
  expect cents.split(101, [1, -5, 6], edit shares) fails NegativeWeight { weight: -5, position: 1 }
  expect shares == [8, 40, 40]
}
```

The amount is any Int, and each weight is any Int from 0 up. Their total needn't fit in an Int.

A share's exact part is the amount times its weight, over that total. Its *true share* starts as the
exact part, rounded toward zero. The units still missing go one each to the shares that lost the
largest fractions, and among equal fractions to the earlier. A negative amount gives the true shares
of its positive twin, negated, so one refund of the whole amount undoes its charge line by line, if
the range has both.

Partial refunds needn't: 100 in three is 34, 33 and 33, but two refunds of 50 return 34, 34 and 32.
And a larger amount can give someone a smaller share. By the weights 6, 6 and 2, 10 gives 4, 4 and
2, but 11 gives 5, 5 and 1.

The bounds then apply once to each true share, even one of 0, and not to the amount or the weights.
What they take from one share, or add to it, isn't passed to the others. The leftover is the amount
minus the sum of the shares that you got. It's an exact i128, which isn't bounded and can be
negative.

A split reports the first of these failures that applies, and leaves the room as it was.

| Failure | When |
|-|-|
| `SizeMismatch { room, weights }` | The room and the list of weights have different sizes, which it holds |
| `NegativeWeight { weight, position }` | A weight is negative. It holds the first, and its position from 0 |
| `DivisionByZero` | The weights total 0, or there are none, or an equal split has no room |
| `OutOfRange` | The mode is `:reject`, and a true share is out of range. It holds the first |

## Saving
Bounds can be written and read as JSON and as bytes, by themselves or in your own records and lists.

```stet
import bytes { Bytes }
import json { Json }
import local/bounded { Bounds }

data Account is Json, Bytes { name: Text, limit: Bounds }

const account = Account { name: "x", limit: Bounds(0, 5, :reject) }
const saved = `{"name":"x","limit":{"low":0,"high":5,"mode":"reject"}}`

expect json.encode(account) == saved
expect json.decode<Account>(saved) == account
expect bytes.try_decode<Account>(bytes.encode(account)) == account
expect json.decode<Bounds>(`{"low":9,"high":5,"mode":"reject"}`) fails json.Error
```

The JSON has `low`, `high` and `mode`, which are written in that order and read in any. The mode is
`"reject"`, `"clamp"` or `"wrap"`. The ends are exact whole numbers, though another language's
reader, such as JavaScript's `JSON.parse`, may round one that's beyond 2^53. The bytes are a record
of the same three fields, in Stet's binary format. Both forms are the ones that 71adba2 wrote.

Reading fails if:
- `low` is above `high`.
- An end isn't a whole number that fits in an Int.
- Any of the three fields is missing.
- The mode is unknown, though bytes can miss that, as below.
- Bytes have an extra field. JSON skips one, unless it's read by `json.decode_strict`.

`json.decode` then fails with a `json.Error`, and either format's `try_decode` returns none. Nothing
is swapped, clamped or given a default.

In JSON, **an end that's written with no point or exponent is safe with every reader** of Stet's.
Other spellings may be refused: `5.00` always is, and `5.0` is by `json.decode_strict`.

What you read is never an empty range, but **damaged bytes, or another type's, may read as other
bounds,** with no error. Bytes have no checksum, and hold only a short hash of each name. So one
flipped bit can move an end, and an unknown mode can pass for a known one, as `mode7631` does for
`reject`.

## Speed
None of the calls under Calls allocates, even when it fails. Saving or reading bounds may, and so
may turning a failure or bounds into text.

There's one limit. If you pass one list as both the weights and the room, as in
`split(10, lines, edit lines)`, the shares are right, but Stet copies the list first, and that
allocates. Give a split separate room to avoid it.

On one x86-64 machine, bench/main.stet measured 1 to 4 ns for a sum or a product, and 10 to 25 ns
for a call that divides. Wrapping a result divides unless the range's size is a power of two, and
that's slower for a result that's wider than 64 bits: such a call took 65 to 110 ns. On another
machine, `mul_div_to_step` took up to about twice as long as `mul_div`.

A split has nowhere to sort, so it goes over the weights several times. For 512 weights or more, it
keeps 32 KB of counts on the stack. These are the times for a million weights in release builds, on
another x86-64 machine, with node 22 for Wasm and JavaScript:

| A million weights | Amount | Native | `--wasm` | `--js` |
|-|-|-:|-:|-:|
| From 1 to a million | 500,000 | 0.06 s | 0.07 s | 0.4 s |
| Each 10^9 | 10^12 + 1 | 0.04 s | 0.18 s | 1.6 s |
| Each 2^63 - 1 | 100 | 0.11 s | 0.28 s | 1.4 s |
| Each 2^63 - 1 | -2^63 or 2^63 - 1 | 0.11 s | 0.38 s | 2.8 s |
| From 2^63 - 1 downward | 3 | 0.15 s | 0.45 s | 2.2 s |
| 1, 2, 3 and 4 million, repeated | 10^12 + 1 | 0.07 s | 0.08 s | 2.4 s |
| Eight sizes from 2^63 - 1 to 0, repeated | 2^63 - 1 | 0.19 s | 0.41 s | 2.8 s |
| Random, up to 2^63 - 1 | 2^63 - 1 | 0.20 s | 0.51 s | 4.0 s |
| Near ties, built to need every pass | 1 - 2^63 | 0.24 s | 0.74 s | 6.2 s |

That machine's speed varies, and the slowest run of the last row took 8.2 s. slow/near_ties.stet
measures that row, and test/million.sh the others. Natively, bench/short.stet measured 0.1 µs for
a split by 3 random 16-bit weights, and 0.7 µs for 20.

## What's proved
These hold for every range, mode, rounding rule, operand, step and list of weights. The claims are
in bounded.stet, splitting.stet, proved.stet and the scripts in test/.

**Bounds and arithmetic**
- `Bounds(low, high, mode)` gives just those bounds, and fails exactly when `low > high`.
  `EmptyRange` then holds both numbers.
- Each conversion, and each calculation but a split, gives the true result, rounded if it's a
  quotient, with the bounds applied once. It fails exactly when the divisor or the step is 0, or the
  mode is `:reject` and that result is out of range.
- `OutOfRange` holds the true result and the range's ends, whichever call fails with it.
- No result or share is outside the range, and one that fits is the same in every mode.
- Rejecting never changes a result, clamping gives the nearest number in the range, and wrapping
  takes off only whole turns.
- In any formula of `add`, `sub`, `neg`, `mul` and `convert`, wrapping at each call equals wrapping
  once at the end, whether or not its numbers are in the range.

**Rounding**
- Each rounding rule does what the table says. With a step, it does so between the multiples on
  either side of the exact fraction, and the step's sign makes no difference.
- An answer of `mul_div_to_step` that wasn't clamped or wrapped is a multiple of the step. With a
  step of 1, it gives the same answer or failure as `mul_div`.
- `mul_div(amount, part, whole, rounding)` succeeds and gives a number from 0 to the amount, if
  `whole` is positive, `part` is from 0 to `whole`, and the range has both 0 and the amount. That
  isn't true of `mul_div_to_step`, which can round past the amount, as from 1003 to 1005.

**Splitting**
- Both kinds of split give the true shares, with the bounds applied once to each, whatever the room
  held before.
- The shares and the leftover add up to exactly the amount, and the leftover is 0 whenever every
  true share is in the range.
- A true share is less than one unit from its exact part, and is 0 for a weight of 0. A larger
  weight never gets a true share that's nearer to zero. Negating the amount negates each true share.
- The missing units go to the shares that lost the largest fractions, and among equal fractions to
  the earlier.
- A split fails exactly when its table of failures says. It reports the first that applies, with the
  details that the table gives, and leaves the room as it was.
- For 512 to a million weights, the search for the smallest fraction that gets a missing unit takes
  at most seven rounds. How long a round or a whole split takes is only tested.

**Saving**, for bounds by themselves, a list of bounds and the Account above
- What you save reads back with the same ends and mode, from JSON and from bytes.
- `json.decode` and `bytes.try_decode` never panic, whatever is in the data.

**Every call under Calls**
- It ends, and never overflows or panics.
- It doesn't allocate. The compiler checks that here and in the program in test/no_panics_or_allocation.sh, but
  not in a JavaScript build. To have it checked in your program, write `claim never allocates` in
  the function that makes the calls. That also catches the copy that's described under Speed.

The proofs assume the claims of Stet's standard library, and stop where a call returns. Arithmetic
that you write in an argument, such as the product in `add(a * b, c)`, is Stet's own, and panics if
it overflows.

One rule relies on a check at run time. A range that you read is never empty because Stet's readers
check `low <= high` on every read, and fail if it's false.

## What's only tested
- The text of each failure, and of bounds.
- That your program can't make an empty range. test/refused_programs.sh expects the compiler to refuse
  each way of trying.
- That reading refuses an empty range, a bad end, a missing field, an extra field in bytes, and an
  unknown mode, within the limit that Saving gives for bytes.
- Which spellings of an end each JSON reader accepts.
- The exact JSON and bytes, and that what 71adba2 wrote still reads as the same bounds.
- A split's time. test/million.sh makes twelve splits of a million weights in native, Wasm and
  JavaScript release builds, and expects each to take under 10 s. slow/near_ties.sh, which you run
  by hand, does the same for the slowest list that we know.
- This page's examples, and the numbers in its table of rounding rules. test/readme.sh runs them in
  a new program that adds the package.

The tests also compare the arithmetic and the splits with a model in big integers.
`stet test --scripts` runs them all. Apart from that limit, nothing checks the times under Speed.
