# Notes

## Open questions about the spec
- Do "the machine's integers" include the top half of a u64? We took them to be Stet's Int, the
  signed 64-bit integers, so a range can't end above 2^63 - 1. A u64 can still be converted into a
  range, but it can't be an end or an operand without a conversion to Int. Allowing it would need
  wider results, and products that don't fit in an i128.
- Should a program be able to save bounds, as in a settings file? Today it saves the two ends and
  the mode itself. The package could do that, and refuse an empty range as it's read, but it would
  then have a saved format to keep.
- Should there be a call that splits an amount into shares that add up to it? The spec only asks for
  multiply-then-divide, so each share is rounded by itself, and README.md shows how to split
  exactly.

## Rules that must always hold
1. I get what unlimited integers would give, with my bounds applied once, at the end.
2. I never get a number outside my range, and a result that fits is the same in every mode.
3. A quotient is rounded once, by the rule that I named, before the bounds are applied.
4. Wrapping at each step of some additions, subtractions and multiplications gives me the same
   answer as wrapping once at the end.
5. Dividing by zero is an error in every mode.
6. Nothing overflows, crashes or hangs, whatever my numbers are and however wide my range is. If I
   ask for an empty range, I get an error.
7. When a result is rejected, I'm told the true result and the ends of my range.
8. Making bounds and calculating with them never allocates.
