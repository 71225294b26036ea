// Times the slowest kind of split that we know. Nearly all the fractions tie, but a few lie on
// either side at every distance, so the search takes all of its passes, and counts nearly every
// weight in each. slow/near_ties.sh runs it in each kind of build.
import ../tests/speed/timing { count, most, timed_split }

fn main() {
  usual = (3 << 61) + 123_456_789_123_456_789
  var weights = List.filled(count, usual)

  // Euclid's algorithm finds ever larger changes to a weight that move its fraction ever less. They
  // come in pairs, which keep the total as it is.
  var far = i128(usual) * count, near = i128(most), previous = i128(0), change = i128(1), at = 0
  while near > 0 and change <= most - usual {
    weights[at] += Int(change)
    weights[at + 1] -= Int(change)
    at += 2
    (previous, change) = (change, previous + far / near * change)
    (far, near) = (near, far % near)
  }

  _ = timed_split("nested near ties", -most, weights)
}
