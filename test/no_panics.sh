#!/bin/sh
# `must not panic` only covers the package's own code, so this checks its users' side: a program has
# no way to make an empty range, and is proved not to panic or allocate whatever numbers it passes.
# It's also proved not to panic whatever data it reads.
set -eu

package=$PWD
program=$(mktemp -d)
trap 'rm -rf "$program"' EXIT
cd "$program"
stet new . tool empty
stet add "$package" local/bounded

# Expects the compiler to refuse a declaration, with the given words in its reason.
refused() {
  printf 'import local/bounded { Bounds }\n\n%s\n' "$2" > src/misuse.stet
  if stet check src/misuse.stet > reason.txt 2>&1 || ! grep -q "$1" reason.txt; then
    echo "This wasn't refused for $1: $2" >&2
    cat reason.txt >&2
    exit 1
  fi
}

refused private-field 'pub fn set(edit bounds: Bounds, n: Int) { bounds.high = n }'
refused private-field 'pub fn set(edit bounds: Bounds, n: Int) { bounds.low = n }'
refused private-field 'pub fn make(n: Int) -> Bounds { Bounds { low: 0, high: n, mode: :clamp } }'
refused private-field 'pub fn make(from: Bounds, n: Int) -> Bounds { Bounds { ..from, high: n } }'
for end in low high; do
  refused private-field "import json
pub fn load(text: Str) -> Bounds {
  var bounds = json.decode<Bounds>(text)
  bounds.$end = 9
  bounds
}"
done
refused 'from 0 to -5 is empty' 'pub const empty = Bounds(0, -5, :clamp)'
rm src/misuse.stet

cat > src/use.stet <<'END'
import local/bounded { Bounds, EmptyRange, Mode }

must not panic

pub fn with_high(bounds: Bounds, high: Int) -> Bounds { Bounds(bounds.low, high, bounds.mode) }

// The package's claims assume any `require`, so it's this proof that shows that no call has one.
// Each argument of a call has to be a different parameter, or some inputs would be left out.
pub fn call_each(
  low: Int,
  high: Int,
  first_mode: Mode,
  mode: Mode,
  a: Int,
  b: Int,
  divisor: Int,
  step: Int,
  wide: i128,
  rounding: Round,
  weights: [Int],
  edit shares: [Int],
) {
  claim never allocates  // The package's own claims of this aren't checked in a user's program.

  var bounds = Bounds(low, high, first_mode)
  bounds.mode = mode
  _ = bounds.has(wide)
  _ = bounds.convert(wide) catch _ {}
  _ = bounds.add(a, b) catch _ {}
  _ = bounds.sub(a, b) catch _ {}
  _ = bounds.neg(a) catch _ {}
  _ = bounds.mul(a, b) catch _ {}
  _ = bounds.div(a, divisor, rounding) catch _ {}
  _ = bounds.mul_div(a, b, divisor, rounding) catch _ {}
  _ = bounds.mul_div_to_step(a, b, divisor, step, rounding) catch _ {}
  _ = bounds.split(a, weights, edit shares) catch _ {}
  _ = bounds.split_equally(a, edit shares) catch _ {}
}

const volume = Bounds(0, 100, :clamp)

expect with_high(volume, -5) fails EmptyRange { low: 0, high: -5 }
expect with_high(volume, 100) == volume
expect "{volume}" == "Bounds \{ low: 0, high: 100, mode: clamp }"
END

cat > src/save.stet <<'END'
import bytes { Bytes }
import json { Json }
import local/bounded { Bounds }

must not panic

pub data Account is Json, Bytes { name: Text, limit: Bounds }

pub fn read_each(text: Str, saved: [u8]) {
  _ = json.decode<Bounds>(saved) catch _ {}
  _ = json.decode<Account>(saved) catch _ {}
  _ = json.decode<List<Bounds>>(saved) catch _ {}
  _ = json.try_decode<Bounds>(text)
  _ = bytes.try_decode<Bounds>(saved)
  _ = bytes.try_decode<Account>(saved)
  _ = bytes.try_decode<List<Bounds>>(saved)
}

pub fn read_back(account: Account) -> (Account, Account?) {
  claim succeeds and result.0 == account and result.1 == account

  (json.decode<Account>(json.encode(account)), bytes.try_decode<Account>(bytes.encode(account)))
}
END

stet prove src/save.stet
stet prove src/use.stet
stet test src/use.stet

# One list as both the weights and the room is copied, and README.md says that this claim catches it.
cat > src/in_place.stet <<'END'
import local/bounded { Bounds }

pub fn split_in_place(bounds: Bounds, amount: Int, edit lines: List<Int>) -> i128 {
  claim never allocates

  bounds.split(amount, lines, edit lines)
}
END

if stet prove src/in_place.stet > reason.txt 2>&1 || ! grep -q 'may-allocate.*copies' reason.txt; then
  echo "The copy of the weights wasn't reported" >&2
  cat reason.txt >&2
  exit 1
fi
