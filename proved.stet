// Laws that check the package against what a user expects, with a part for each subject. Most are
// about the definitions that the public calls' claims use, and the rest make the calls themselves.
// This module is only here for its proofs, and the package's users can't import it.
import bytes
import json
import ./bounded { Bounds, DivisionByZero, OutOfRange, can_split, multiple, quotient, true_share }

part laws/modes, laws/wrapping, laws/rounding, laws/steps, laws/splitting, laws/saving

spec fn distance(a: Int, b: Int) -> Int { max(a - b, b - a) }
