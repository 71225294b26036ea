#!/bin/sh
# Proves that no public call panics or allocates in a user's program, whatever numbers it passes.
# The package's own `must not panic` doesn't show that, since it can rest on claims that a user's
# can't use.
set -eu
. test/support/new_program.sh

cat > src/use.stet <<'END'
import local/bounded { Bounds, EmptyRange, Mode }

must not panic

pub fn with_high(bounds: Bounds, high: Int) -> Bounds { Bounds(bounds.low, high, bounds.mode) }

// The package's claims assume any `require`, so it's this proof that shows that no call has one.
// Each argument of a call has to be a different parameter, or some inputs would be left out.
pub fn call_each(
  low: Int,
  high: Int,
  first_mode: Mode,
  mode: Mode,
  a: Int,
  b: Int,
  divisor: Int,
  step: Int,
  wide: i128,
  rounding: Round,
  weights: [Int],
  edit shares: [Int],
) {
  claim never allocates  // The package's own claims of this aren't checked in a user's program.

  var bounds = Bounds(low, high, first_mode)
  bounds.mode = mode
  _ = bounds.has(wide)
  _ = bounds.convert(wide) catch _ {}
  _ = bounds.add(a, b) catch _ {}
  _ = bounds.sub(a, b) catch _ {}
  _ = bounds.neg(a) catch _ {}
  _ = bounds.mul(a, b) catch _ {}
  _ = bounds.div(a, divisor, rounding) catch _ {}
  _ = bounds.mul_div(a, b, divisor, rounding) catch _ {}
  _ = bounds.mul_div_to_step(a, b, divisor, step, rounding) catch _ {}
  _ = bounds.split(a, weights, edit shares) catch _ {}
  _ = bounds.split_equally(a, edit shares) catch _ {}
}

const volume = Bounds(0, 100, :clamp)

expect with_high(volume, -5) fails EmptyRange { low: 0, high: -5 }
expect with_high(volume, 100) == volume
expect "{volume}" == "Bounds \{ low: 0, high: 100, mode: clamp }"
END

stet prove src/use.stet
stet test src/use.stet
