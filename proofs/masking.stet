// Why a mask can stand in for a division when a range's size is a power of two.
part of bounded

// A power of two up to 2^64 divides 2^64, so the bits above the low 64 don't affect a remainder.
proof fn masking_wraps(bounds: Bounds, value: i128, bits: u64, span: u64) {
  require span == bounds.high - bounds.low, span & (span +% 1) == 0
  require bits == u64.wrap(value) -% u64.wrap(bounds.low)
  claim bounds.low + (bits & span) == bounds.wrapped(value)

  if span < u64.max_value() {
    size = span +% 1
    width = size.trailing_zeros()

    // The size is a power of two, so the mask gives a remainder.
    prove 0 <= width < 64 and size == u64(1) <<% width
    power_of_two_masks_u64_(bits, size, width)

    // The size divides 2^64.
    prove size * (1 << (64 - width)) == 1 << 64
    remainder_of_multiple(value - bounds.low, bits, size, 1 << (64 - width))
  }
}

// Taking a remainder by a multiple of the size first doesn't change the remainder by the size.
proof fn remainder_of_multiple(number: Int, rest: Int, size: Int, times: Int) {
  require size > 0, times > 0, rest == number.floor_mod(size * times)
  claim rest % size == number.floor_mod(size)
}
