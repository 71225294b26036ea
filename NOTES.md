# Notes

## Open questions about the spec
None.

## Rules that must always hold
1. I get what unlimited integers would give, with my bounds applied once, at the end. So I never get
   a result or a share outside my range, and one that fits is the same in every mode. In a split,
   the bounds apply to each true share, even one of 0, and never to the amount or the weights. What
   they take from one share, or add to it, isn't passed to the others.
2. A quotient is rounded once, by the rule that I named, before the bounds are applied. With a step,
   the rule chooses straight between the neighboring multiples, which are counted from 0 whatever my
   range or the step's sign, and ties to even picks the one that's an even number of steps from 0.
   So a step of 1 gives just what multiply-then-divide does, and an answer is a multiple of my step,
   though one that was clamped or wrapped needn't be.
3. Wrapping after each of some additions, subtractions and multiplications gives me the same answer
   as wrapping once at the end.
4. Dividing by zero is an error in every mode, and a step of 0 is the same error.
5. When a result is rejected, I'm told the true result and the ends of my range.
6. Nothing overflows, crashes or hangs, whatever my numbers are, however wide my range is, and
   whatever is in the data that I read.
7. I never get an empty range. If I ask for one, or read one, I get an error. Nothing that I read is
   swapped, clamped or given a default.
8. Bounds that I save, or saved with an earlier version, read back with the same ends and mode, from
   JSON and from bytes, however wide my range is.
9. A true share is its exact part, rounded toward zero. The units still missing go one each to the
   shares that lost the largest fractions, and among equal fractions to the earlier. A negative
   amount gives its positive twin's true shares, negated. An equal split is one by weights of 1.
10. My shares and the leftover add up to exactly my amount. The leftover reports what the bounds
    changed, so it isn't bounded, and it's 0 whenever every true share fits my range.
11. A split reports the first of these that applies: room of the wrong size, the first negative
    weight, weights that total 0 (or none), and the first true share that's rejected.
12. After a split fails, my room holds just what it held before. What it held never affects the
    shares.
13. Making bounds and calculating with them never allocates. Saving and reading them may. If I pass
    one list as both a split's weights and its room, it's copied before the call, which allocates.
14. A split of a million weights, of any size, takes a few seconds at most, and under 10, in
    native, Wasm and JavaScript release builds, whether or not the weights are equal.

## Other rules that a user would notice
- In JSON, every reader refuses an end with an exponent, such as `1e2`, and a long one with a point,
  which a float may have rounded.
- In JSON, a `low`, `high` or `mode` that appears twice is refused, even if the two agree.
