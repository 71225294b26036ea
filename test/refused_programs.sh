#!/bin/sh
# Expects the compiler to refuse each way that a user's program could make an empty range.
set -eu
. test/support/new_program.sh

# Expects the compiler to refuse a declaration, with the given words in its reason.
refused() {
  printf 'import local/bounded { Bounds }\n\n%s\n' "$2" > src/misuse.stet
  if stet check src/misuse.stet > reason.txt 2>&1 || ! grep -q "$1" reason.txt; then
    echo "This wasn't refused for $1: $2" >&2
    cat reason.txt >&2
    exit 1
  fi
}

refused private-field 'pub fn set(edit bounds: Bounds, n: Int) { bounds.high = n }'
refused private-field 'pub fn set(edit bounds: Bounds, n: Int) { bounds.low = n }'
refused private-field 'pub fn make(n: Int) -> Bounds { Bounds { low: 0, high: n, mode: :clamp } }'
refused private-field 'pub fn make(from: Bounds, n: Int) -> Bounds { Bounds { ..from, high: n } }'
for end in low high; do
  refused private-field "import json
pub fn load(text: Str) -> Bounds {
  var bounds = json.decode<Bounds>(text)
  bounds.$end = 9
  bounds
}"
done
refused 'from 0 to -5 is empty' 'pub const empty = Bounds(0, -5, :clamp)'
