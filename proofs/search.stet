// Why counting fractions in buckets keeps the cutoff, and why the search takes few passes.
part of bounded

// The fractions that reach a bucket are those above it, and those in it.
proof fn a_bucket_is_next_in_line(search: Search, lost: [Int], width: Int, bucket: Int) {
  spec top = search.high - bucket * width

  require width > 0, bucket >= 0, top >= search.low

  claim lost.count(each => each > top)
      + lost.count(each => search.is_in_bucket(each, width, bucket))
    == lost.count(each => each >= max(top - width + 1, search.low))
}

proof fn narrower_needs_no_more_passes(narrow: Int, wide: Int, ways: Int) {
  require ways >= 2
  decreases narrow
  claim if narrow <= wide { passes_needed(narrow, ways) <= passes_needed(wide, ways) }

  if 0 < narrow <= wide {
    narrower_needs_no_more_passes(narrow / ways, wide / ways, ways)
  }
}
