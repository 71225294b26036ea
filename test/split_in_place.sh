#!/bin/sh
# One list as both a split's weights and its room is copied. README.md says that a user's
# `claim never allocates` catches that, so this expects the claim to be refused.
set -eu
. test/support/new_program.sh

cat > src/in_place.stet <<'END'
import local/bounded { Bounds }

pub fn split_in_place(bounds: Bounds, amount: Int, edit lines: List<Int>) -> i128 {
  claim never allocates

  bounds.split(amount, lines, edit lines)
}
END

if stet prove src/in_place.stet > reason.txt 2>&1 || ! grep -q 'may-allocate.*copies' reason.txt; then
  echo "The copy of the weights wasn't reported" >&2
  cat reason.txt >&2
  exit 1
fi
