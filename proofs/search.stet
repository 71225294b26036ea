// Why counting fractions in buckets keeps the cutoff, and why the search takes few passes.
part of bounded

// The fractions that reach a bucket are those above it, and those in it.
proof fn a_bucket_is_next_in_line(search: Search, lost: [Int], width: Int, bucket: Int) {
  spec top = search.high - bucket * width

  require width > 0, bucket >= 0, top >= search.low

  claim lost.count(each => each > top)
      + lost.count(each => search.is_in_bucket(each, width, bucket))
    == lost.count(each => each >= max(top - width + 1, search.low))
}

proof fn narrower_needs_no_more_passes(narrow: Int, wide: Int, count: Int) {
  decreases narrow
  claim if narrow <= wide { passes_needed(narrow, count) <= passes_needed(wide, count) }

  pieces = pieces_per_pass(count)
  if 0 < narrow <= wide {
    narrower_needs_no_more_passes(narrow / pieces, wide / pieces, count)
  }
}

// A million weights total less than 2^84, and each pass takes 12 bits off the span.
proof fn seven_passes_are_enough(weights: [Int]) {
  require 512 <= weights.size <= 1_000_000, every weight in weights { 0 <= weight < 1 << 63 }
  claim passes_needed(weights.sum() - 1, weights.size) <= 7

  sum_of_small_numbers(weights, 1 << 63)
  narrower_needs_no_more_passes(weights.sum() - 1, (1 << 84) - 1, weights.size)
  prove passes_needed((1 << 84) - 1, weights.size) == 7
}
