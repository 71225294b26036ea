# Notes

## Open questions about the spec
None.

## Rules that must always hold
1. I get what unlimited integers would give, with my bounds applied once, at the end.
2. I never get a number outside my range, and a result that fits is the same in every mode.
3. A quotient is rounded once, by the rule that I named, before the bounds are applied.
4. Wrapping at each step of some additions, subtractions and multiplications gives me the same
   answer as wrapping once at the end.
5. Dividing by zero is an error in every mode.
6. Nothing overflows, crashes or hangs, whatever my numbers are and however wide my range is. If I
   ask for an empty range, I get an error.
7. When a result is rejected, I'm told the true result and the ends of my range.
8. Making bounds and calculating with them never allocates. Saving and reading them may.
9. Bounds that I save read back with the same ends and mode, however wide my range is.
10. Whatever is in the data that I read, I get an error or a range that isn't empty, and never a
    crash. Nothing is swapped, clamped or given a default.
11. Bounds that I saved with an earlier version, such as 71adba2, read as the same bounds, from JSON
    and from bytes.

## Other rules that a user would notice
- In JSON, an end such as `5.0` reads as 5. One with an exponent, such as `1e2`, is refused, and so
  is a long one with a point, which a float may have rounded.
- In JSON, a member other than `low`, `high` and `mode` is skipped, except by `json.decode_strict`.
  One of those three that appears twice is refused.
