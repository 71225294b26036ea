// Finds which shares of a split get the missing units.
//
// There's nowhere to sort the fractions that they lost, since a split can't allocate, and can't
// write in the caller's room until it knows that it will succeed. So this searches for a cutoff.
// Each pass over the weights works their fractions out again, and narrows the range that it's in.
part of bounded

// A million weights total less than 2^84, so this many buckets find their cutoff in seven passes.
// Halving can take 83, which is a minute in JavaScript, where wide numbers are BigInts.
const bucket_count = 4096

// On a shorter list, clearing and reading the buckets can cost more than the passes that they save.
const long_list_size = 512

// Which shares get a missing unit: those that lost more than `threshold`, and those that lost just
// that much and come before the position `ties_end`.
type Cutoff { threshold: i128, ties_end: Int }

fn Cutoff.admits(self, fraction: i128, at: Int) -> Bool {
  fraction > @threshold or (fraction == @threshold and at < @ties_end)
}

// Returns a cutoff that admits one share for each missing unit.
fn find_cutoff(rate: Rate, weights: [Int]) -> Cutoff {
  require every weight in weights { weight >= 0 }
  proved require rate.total == weights.sum()
  spec lost = lost_fractions(rate.amount, weights)

  claim 0 <= result.ties_end <= weights.size
  claim admitted(lost, result.threshold, result.ties_end) == missing_units(rate.amount, weights)

  missing = count_missing(rate, weights)
  search = run_search(rate, weights, missing)
  search.settle_ties(rate, weights, missing)
}

// The missing units are what the lost fractions add up to. Their numerators' sum may not fit even
// in an i128, so each whole unit is carried out as it fills.
fn count_missing(rate: Rate, weights: [Int]) -> Int {
  require every weight in weights { weight >= 0 }
  proved require rate.total == weights.sum()
  spec lost = lost_fractions(rate.amount, weights)

  claim result == missing_units(rate.amount, weights)

  var units = 0, rest = i128(0)
  for at, weight in weights {
    invariant 0 <= rest < rate.total and units * rate.total + rest == lost[..at].sum()

    rest += rate.fraction(weight)
    if rest >= rate.total { (units, rest) = (units + 1, rest - rate.total) }
  }

  proof few_units_are_missing(rate.amount, weights)
  units
}

// The threshold is from `low` to `high`, and `above_high` shares lost more than `high`.
//
// `low <= high` is in `has_cutoff`, and mustn't move here. A `where` is a guard, which a user's
// `must not panic` has to prove without this package's claims, and it takes those to show that a
// bucket's trimmed ends don't cross. For the same reason, each guard in this file has to follow
// from the types, the plain `require` lines and the code's own conditions.
type Search { low: i128, high: i128, above_high: Int }
  where 0 <= low and high < 1 << 126 and above_high >= 0

// Whether `high` will do as the threshold, since it's the only one left, or the shares above it
// take all the missing units.
inline fn Search.is_done(self, missing: Int) -> Bool { @low >= @high or @above_high >= missing }

// Starts with every fraction that a share could lose, and makes passes until the search is done.
inline fn run_search(rate: Rate, weights: [Int], missing: Int) -> Search {
  require every weight in weights { weight >= 0 }
  proved require rate.total == weights.sum() and missing == missing_units(rate.amount, weights)
  spec lost = lost_fractions(rate.amount, weights)

  claim result.has_cutoff(lost, missing)
  claim result.low == result.high or result.above_high == missing

  proof few_units_are_missing(rate.amount, weights)
  var search = Search { low: 0, high: rate.total - 1, above_high: 0 }
  spec var passes = 0
  while not search.is_done(missing) {
    // Each pass keeps the cutoff in the range, and leaves fewer passes to make.
    invariant search.has_cutoff(lost, missing)
    invariant passes + passes_needed(search.high - search.low, weights.size)
      <= passes_needed(rate.total - 1, weights.size)
    decreases search.high - search.low

    search = search.make_pass(rate, weights, missing)
    spec passes += 1
  }

  // A pass over a million weights can take half a second in JavaScript, so there have to be few.
  // README.md promises this limit.
  prove if 512 <= weights.size <= 1_000_000 { passes <= 7 } by { seven_passes_are_enough(weights) }
  search
}

// Narrows the range by one pass over the weights.
inline fn Search.make_pass(self, rate: Rate, weights: [Int], missing: Int) -> Search {
  require @low < @high, @above_high < missing, every weight in weights { weight >= 0 }
  proved require rate.total == weights.sum()
  spec lost = lost_fractions(rate.amount, weights)

  proved require @has_cutoff(lost, missing)
  claim result.has_cutoff(lost, missing)
  claim passes_needed(result.high - result.low, weights.size)
    < passes_needed(@high - @low, weights.size)

  narrowed = if weights.size < long_list_size {
    @halve(rate, weights, missing)
  } else {
    @narrow_to_bucket(rate, weights, missing)
  }

  spec piece = (@high - @low) / pieces_per_pass(weights.size)
  proof narrower_needs_no_more_passes(narrowed.high - narrowed.low, piece, weights.size)
  narrowed
}

// Keeps the half of the range that has the cutoff.
inline fn Search.halve(self, rate: Rate, weights: [Int], missing: Int) -> Search {
  require @low < @high, every weight in weights { weight >= 0 }
  proved require rate.total == weights.sum()
  spec lost = lost_fractions(rate.amount, weights)

  proved require @has_cutoff(lost, missing)
  claim result.has_cutoff(lost, missing)
  claim result.high - result.low <= (@high - @low) / 2

  middle = @low + (@high - @low) / 2
  above = weights.count(weight => rate.fraction(weight) > middle)
  prove above == lost.count(each => each > middle)
  if above > missing { return Search { ..self, low: middle + 1 } }
  Search { low: @low, high: middle, above_high: above }
}

// Cuts the range into buckets, counts the fractions in each, and keeps the one that has the cutoff.
// That's trimmed to the least and the greatest fraction, so the search ends once they all tie.
fn Search.narrow_to_bucket(self, rate: Rate, weights: [Int], missing: Int) -> Search {
  require @low < @high, @above_high < missing, every weight in weights { weight >= 0 }
  proved require rate.total == weights.sum()
  spec lost = lost_fractions(rate.amount, weights)

  proved require @has_cutoff(lost, missing)
  claim result.has_cutoff(lost, missing)
  claim result.high - result.low <= (@high - @low) / bucket_count

  // The first bucket has the largest fractions, which are first in line.
  width = (@high - @low) / bucket_count + 1
  var counts = [0; bucket_count], least = @high, greatest = @low
  for at, weight in weights {
    invariant every bucket in 0..bucket_count {
      counts[bucket] == lost[..at].count(each => @is_in_bucket(each, width, bucket))
    }

    invariant @low <= least <= @high and @low <= greatest <= @high
    invariant every each in lost[..at] {
      if @low <= each <= @high { least <= each <= greatest }
    }

    fraction = rate.fraction(weight)
    if @low <= fraction <= @high {
      counts[Int((@high - fraction) / width)] += 1
      least = min(least, fraction)
      greatest = max(greatest, fraction)
    }
  }

  // If no earlier bucket has the cutoff, the last one does.
  var bucket = 0, above = @above_high
  while bucket < bucket_count - 1 and counts[bucket] < missing - above {
    invariant 0 <= bucket < bucket_count and 0 <= above < missing
    invariant @high - bucket * width >= @low
    invariant above == lost.count(each => each > @high - bucket * width)
    decreases bucket_count - bucket

    proof a_bucket_is_next_in_line(self, lost, width, bucket)
    above += counts[bucket]
    bucket += 1
  }

  proof a_bucket_is_next_in_line(self, lost, width, bucket)
  top = @high - bucket * width
  Search { low: max(top - width + 1, least), high: min(top, greatest), above_high: above }
}

// The shares that lost more than `high` each get a unit. The rest of the missing units go to the
// earliest of those that lost just that much.
inline fn Search.settle_ties(self, rate: Rate, weights: [Int], missing: Int) -> Cutoff {
  require every weight in weights { weight >= 0 }
  proved require rate.total == weights.sum()
  spec lost = lost_fractions(rate.amount, weights)

  proved require @has_cutoff(lost, missing) and (@low == @high or @above_high == missing)
  claim 0 <= result.ties_end <= weights.size
  claim admitted(lost, result.threshold, result.ties_end) == missing

  var given = @above_high
  for at, weight in weights {
    invariant given == @above_high + lost[..at].count(each => each == @high)

    if given >= missing { return Cutoff { threshold: @high, ties_end: at } }
    if rate.fraction(weight) == @high { given += 1 }
  }

  Cutoff { threshold: @high, ties_end: weights.size }
}

// The claims above are written in terms of these definitions, which are never compiled.

// How many shares a cutoff admits.
spec fn admitted(lost: [Int], threshold: Int, ties_end: Int) -> Int {
  require 0 <= ties_end <= lost.size

  lost.count(each => each > threshold) + lost[..ties_end].count(each => each == threshold)
}

spec fn is_admitted(lost: [Int], threshold: Int, ties_end: Int, at: Int) -> Bool {
  require 0 <= at < lost.size

  lost[at] > threshold or (lost[at] == threshold and at < ties_end)
}

// Whether the cutoff is still in the range: there are units enough for the shares above it, and
// shares enough in it for the rest.
spec fn Search.has_cutoff(self, lost: [Int], missing: Int) -> Bool {
  @low <= @high
    and @above_high == lost.count(each => each > @high)
    and @above_high <= missing <= lost.count(each => each >= @low)
}

// Buckets are `width` wide, and are counted down from `high`.
spec fn Search.is_in_bucket(self, fraction: Int, width: Int, bucket: Int) -> Bool {
  @low <= fraction <= @high and width > 0 and (@high - fraction) / width == bucket
}

// How many pieces a pass over `count` weights cuts the range into. It keeps one of them.
spec fn pieces_per_pass(count: Int) -> Int {
  if count < long_list_size { 2 } else { bucket_count }
}

// How many passes over `count` weights are sure to take a range's span to 0.
spec fn passes_needed(span: Int, count: Int) -> Int {
  decreases span
  claim result >= 0

  if span <= 0 { 0 } else { 1 + passes_needed(span / pieces_per_pass(count), count) }
}
