# Notes

## Open questions about the spec
- Do "the machine's integers" include the top half of a u64? We took them to be Stet's Int, the
  signed 64-bit integers, so a range can't end above 2^63 - 1. A u64 can still be converted into a
  range.

## Rules that must always hold
1. I get what unlimited integers would give, with my bounds applied once, at the end.
2. I never get a number outside my range, and a result that fits is the same in every mode.
3. A quotient is rounded once, by the rule that I named, before the bounds are applied.
4. Wrapping at each step of some additions, subtractions and multiplications gives me the same
   answer as wrapping once at the end.
5. Dividing by zero is an error in every mode.
6. Nothing overflows, crashes or hangs, whatever my numbers are and however wide my range is. If I
   ask for an empty range, I get an error.
7. When a result is rejected, I'm told the true result and the ends of my range.
8. Making bounds and calculating with them never allocates.
