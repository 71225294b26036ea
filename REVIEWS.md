# Reviews

## 2027-01-06, at c848030: no bug found

### What I tried
Each was in a separate program that adds the package.
- A million calls of every kind, against a model in Python's exact fractions: all modes and rules,
  extreme numbers, ranges whose size is a power of two, built ties and near ties, tied weights and
  bad weights. Every answer, failure's text, share and leftover agreed.
- Five lists of a million weights, in each mode. All agreed, and the slowest run took 1.7 s.
- One list as both the weights and the room, and calls in a `const`. Both give the right answers.
- 20,000 bounds saved and read back, 800,000 damaged copies, repeated members, odd numbers, and
  nesting a million deep. Nothing crashed or gave an empty range, and no JSON was misread.
- The same 20,000 in a record and in a list, written at 71adba2 and now. Both forms are identical.
- The project's tests as JavaScript and as Wasm, which pass.

### For the owner to decide
None of these is a bug, but each could surprise a user.
1. **Prorating to a step can charge more than the whole amount.** 1004 × 999 / 1000 to the nearest
   5 gives 1005. And 1003 to the nearest 5 is rejected in the range 0 to 1003, though that has both
   0 and the amount. The ticket asks for this, but README.md said that a prorated share is proved to
   succeed and stay within its amount. That's only true of `mul_div`.
2. **The one call can differ from the three that it replaces.** 149 / 10 to the nearest 10, by
   `:half_up`, gives 10, where they give 20. This is the open question in NOTES.md. Rounding once
   is what SPEC.md asks for, but a user who switches will see some charges change.
3. **An end written as `5.00` is refused,** with "must be a whole number, without a point", though
   `5.0` reads as 5. NOTES.md says that only a long end with a point is refused.
4. **A tool that reads JSON numbers as floats can move a large end,** as README.md warns. A high end
   of 2^53 + 1 comes back as 2^53, with no error. One of 2^63 - 1, as in the README's `cents`, comes
   back as 9223372036854776000, which is refused.
5. **Arithmetic in an argument can panic,** as README.md warns. `add(a * a, 1)` does for a = 2^32,
   even with clamping bounds.
