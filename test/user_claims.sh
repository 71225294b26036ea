#!/bin/sh
# Proves a user's own claims from the package's claims and public definitions.
set -eu
. test/support/new_program.sh

cat > src/claims.stet <<'END'
import local/bounded { Bounds, OutOfRange, place_in_line, quotient, true_shares }

// These pass arguments by label, as a user may, so renaming one of those parameters fails here.
pub fn halve(bounds: Bounds, amount: Int) -> Int {
  spec half = quotient(dividend: amount, divisor: 2, rounding: :floor)

  claim fails == bounds.rejects(exact: half)
  claim if fails OutOfRange(e) { e.reports(bounds, exact: half) }
  claim if succeeds { result == bounds.bound(exact: half) }

  bounds.div(amount, 2, :floor)
}

pub fn pay_out(bounds: Bounds, amount: Int, weights: [Int], edit shares: [Int]) -> i128 {
  spec due = true_shares(amount, weights)

  claim if fails OutOfRange(_) { bounds.rejects_any(exact: due) }
  claim if fails OutOfRange(e) { e.reports_first(bounds, exact: due) }
  claim if succeeds { bounds.bounds_each(exact: due, shares: shares) }
  claim if succeeds { shares.sum() + result == amount }

  bounds.split(amount, weights, edit shares)
}

pub proof fn a_lone_share_is_first_in_line(fraction: Int) {
  claim place_in_line(lost: [fraction], at: 0) == 0
}
END

stet prove src/claims.stet
