# Notes

## Open questions about the spec
None.

## Rules that must always hold
1. I get what unlimited integers would give, with my bounds applied once, at the end.
2. I never get a result or a share outside my range, and one that fits is the same in every mode.
   A split's leftover reports what the bounds changed, so it's exact and isn't bounded.
3. A quotient is rounded once, before the bounds are applied: by the rule that I named, or in a
   split by rule 13. With a step, it goes straight to a multiple, and not to a whole number first.
4. Wrapping at each step of some additions, subtractions and multiplications gives me the same
   answer as wrapping once at the end.
5. Dividing by zero is an error in every mode, and a step of 0 is the same error.
6. Nothing overflows, crashes or hangs, whatever my numbers are and however wide my range is. If I
   ask for an empty range, I get an error.
7. When a result is rejected, I'm told the true result and the ends of my range.
8. Making bounds and calculating with them never allocates. Saving and reading them may. If I pass
   one list as both a split's weights and its room, it's copied before the call, which allocates.
9. Bounds that I save read back with the same ends and mode, however wide my range is.
10. Whatever is in the data that I read, I get an error or a range that isn't empty, and never a
    crash. Nothing is swapped, clamped or given a default.
11. Bounds that I saved with an earlier version, such as 71adba2, read as the same bounds, from JSON
    and from bytes.
12. My shares and the leftover add up to exactly my amount, and the leftover is 0 whenever every
    true share fits my range.
13. A true share is its exact part, rounded toward zero. The units still missing go one each to the
    shares that lost the largest fractions, and among equal fractions to the earlier. A negative
    amount gives its positive twin's true shares, negated. An equal split is one by weights of 1.
14. The bounds apply once to each true share, even one of 0, and never to the amount or the weights.
    What they take from one share, or add to it, isn't passed to the others.
15. A split reports the first of these that applies: room of the wrong size, the first negative
    weight, weights that total 0 (or none), and the first true share that's rejected.
16. After a split fails, my room holds just what it held before. What it held never affects the
    shares.
17. A split of a million weights, of any size, takes a few seconds at most, and under 10, in
    native, Wasm and JavaScript release builds, whether or not the weights are equal.
18. When I prorate to a step, an answer that wasn't clamped or wrapped is a multiple of my step,
    counted from 0 wherever my range starts. One that was needn't be.
19. With a step of 1, I get just what multiply-then-divide gives me.
20. A step's sign makes no difference. Each rounding rule chooses between neighboring multiples, and
    ties to even picks the one that's an even number of steps from 0.

## Other rules that a user would notice
- In JSON, only an end with no point or exponent is safe with every reader. `5.0` reads as 5, but
  the strict reader refuses it. Every reader refuses `5.00`, an exponent such as `1e2`, and a long
  number with a point, which a float may have rounded.
- In JSON, a `low`, `high` or `mode` that appears twice is refused.
