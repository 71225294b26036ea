# Reviews

## 2027-01-06, at c848030: no bug found

### What I tried
Each was in a separate program that adds the package.
- A million calls of every kind, against a model in Python's exact fractions: all modes and rules,
  extreme numbers, ranges whose size is a power of two, built ties and near ties, tied weights and
  bad weights. Every answer, failure's text, share and leftover agreed.
- Five lists of a million weights, in each mode. All agreed, and the slowest run took 1.7 s.
- One list as both the weights and the room, and calls in a `const`. Both give the right answers.
- 20,000 bounds saved and read back, 800,000 damaged copies, repeated members, odd numbers, and
  nesting a million deep. Nothing crashed or gave an empty range, and no JSON was misread.
- The same 20,000 in a record and in a list, written at 71adba2 and now. Both forms are identical.
- The project's tests as JavaScript and as Wasm, which pass.

### For the owner to decide
None of these is a bug, but each could surprise a user.
1. **Prorating to a step can charge more than the whole amount.** 1004 × 999 / 1000 to the nearest
   5 gives 1005. And 1003 to the nearest 5 is rejected in the range 0 to 1003, though that has both
   0 and the amount. The ticket asks for this, but README.md said that a prorated share is proved to
   succeed and stay within its amount. That's only true of `mul_div`.
2. **The one call can differ from the three that it replaces.** 149 / 10 to the nearest 10, by
   `:half_up`, gives 10, where they give 20. This is the open question in NOTES.md. Rounding once
   is what SPEC.md asks for, but a user who switches will see some charges change.
3. **An end written as `5.00` is refused,** with "must be a whole number, without a point", though
   `5.0` reads as 5. NOTES.md says that only a long end with a point is refused.
4. **A tool that reads JSON numbers as floats can move a large end,** as README.md warns. A high end
   of 2^53 + 1 comes back as 2^53, with no error. One of 2^63 - 1, as in the README's `cents`, comes
   back as 9223372036854776000, which is refused.
5. **Arithmetic in an argument can panic,** as README.md warns. `add(a * a, 1)` does for a = 2^32,
   even with clamping bounds.

## 2027-01-06, at 80e7601: one bug, of speed

### The bug: as JavaScript, a split of a million large weights takes up to a minute
This has since been fixed, and README.md now gives the limits in points 6 to 9 below.

**Input.** `Bounds(Int.min_value(), Int.max_value(), :reject).split(amount, weights, edit shares)`,
with a million equal weights, in a program that's run by `stet run --release --js`.

**The right answer** comes in "a few seconds at most", for weights "of any size", by rule 17 in
NOTES.md and the ticket in 470bf67. Neither leaves out JavaScript. README.md mentions that build,
but only to say that allocation isn't checked there.

**What it did.** The shares add up, but they take this long:

| Amount | Each weight | JavaScript | Wasm | Native |
|-|-|-:|-:|-:|
| 10^12 + 1 | 10^9 | 20 s, and 29 s in a second run | 1.2 s | 0.3 s |
| 100 | 2^63 - 1 | 15 s | 4.6 s | 1.3 s |
| -2^63 | 2^63 - 1 | 38 s | 4.3 s | 1.3 s |
| 2^63 - 1 | 2^63 - 1 | 65 s | not timed | not timed |

A model that sorts, and so allocates, gives the same shares for the first and last rows in 1.0 s and
1.4 s as JavaScript. Small weights are fine: a million of up to about 10^6 took 1.2 s.

The quickest way to see it is `stet run --js bench/million.stet`, which stops with "a split was too
slow". test/million.sh only runs the native build.

### What else I tried
I found no wrong sum, quotient or share, and no panic in the package.
- 400 callers with constant bounds and rules, often with a constant divisor or step, and operands
  from i8 to Int, which the compiler can specialize. Their 12,000 answers agree with Python's
  fractions in development, plain, release, JavaScript and Wasm builds.
- 31 JSON texts, most of them odd, through `decode`, `try_decode`, `decode_strict` and a parsed
  node, and as an optional field, one with a default, a flattened one and a tagged case. Bad bounds
  always fail the read, and never become none or the default.
- Bounds in a Map, a tuple, a list of optionals, a stream of bytes and a list of five million. All
  read back.
- Weights and room that are two halves of one list, in 61,440 splits, which all match separate
  lists. The compiler refuses parts that may overlap.
- Five more ways to cross the ends, such as `swap` and an editing pattern. None compiles.
- bench/main.stet before and after the last ticket. The older calls kept their speed.
- `stet release` of the package, which passes.

### For the owner to decide
The five above still stand. None of these is a bug either.

6. **Bytes that were changed can read as other bounds, with no error.** They have no checksum, so 29
   of the 120 ways to flip one bit of `Bounds(0, 100_000, :reject)` do. Nor do they hold types: a
   record with the Decimal ends 0.25 and 5.50 reads as the range 25 to 550. And a name is a 16-bit
   hash, so the unknown mode `mode7631` reads as `reject`, though README.md says that one fails.
7. **The readers differ on what they accept.** A record with an extra field is refused as bytes,
   though JSON skips the field. `json.decode_strict` refuses an end of `5.0`, which NOTES.md says
   reads as 5. Neither page gives these two cases.
8. **A larger amount can give someone a smaller share.** By the weights 6, 6 and 2, 10 gives 4, 4
   and 2, but 11 gives 5, 5 and 1. And partial refunds don't undo a charge line by line: 100 in
   three is 34, 33 and 33, but two refunds of 50 return 34, 34 and 32. Both follow from rule 13.
9. **Passing one list as both the weights and the room allocates,** since Stet copies it for the
   caller. `stet check` doesn't warn of that, though a caller's `claim never allocates` catches it.
