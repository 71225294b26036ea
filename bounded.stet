// Integer arithmetic over a range that you choose. Each operation works out the true result, as
// unlimited integers would, and only then rejects, clamps or wraps it.

pub module

import bytes { Bytes }
import json { Json }

must not panic
must terminate

part splitting, search, proofs/masking, proofs/search, proofs/shares

// What happens to a result that's outside the range.
// - `reject`: the call fails with OutOfRange.
// - `clamp`: it becomes the nearer end of the range.
// - `wrap`: it goes round as on a clock, where the number after `high` is `low`.
pub type Mode = reject | clamp | wrap

// A range that includes both its ends, and what to do with results outside it. Values are plain
// Ints that don't carry their bounds, so an operand needn't be in the range.
//
// The ends are readonly, since a caller who could write them could cross them, and would panic.
pub type Bounds { pub readonly low: Int, pub readonly high: Int, pub mode: Mode } where low <= high

// The names of the fields and of the modes are in users' saved data, so they have to stay. A reader
// tests the `where`, and so refuses an empty range.
pub Bounds is Json, Bytes

// There are no numbers from `low` to `high`.
pub data EmptyRange { low: Int, high: Int }

// The true result was `value`, which bounds from `low` to `high` rejected.
pub data OutOfRange { value: i128, low: Int, high: Int }

// The divisor or the step was 0. That's an error in every mode.
pub data DivisionByZero {}

Bounds is Shown {
  fn text(self) -> Text { "Bounds \{ low: {@low}, high: {@high}, mode: {@mode} }" }
}

EmptyRange is Shown {
  fn text(self) -> Text { "the range from {@low} to {@high} is empty" }
}

OutOfRange is Shown {
  fn text(self) -> Text { "{@value} is outside the range from {@low} to {@high}" }
}

DivisionByZero is Shown {
  fn text(self) -> Text { "division by zero" }
}

// List each new public call in `call_each`, in test/no_panics_or_allocation.sh. Nothing else proves
// that it can't panic or allocate in a user's program.

// The only way for a caller to make bounds. In a constant, an empty range stops the build.
pub fn Bounds.new(low: Int, high: Int, mode: Mode) -> Bounds fails EmptyRange {
  claim fails == (low > high)
  claim if fails EmptyRange(e) { e.low == low and e.high == high }
  claim if succeeds {
    result.low == low and result.high == high and result.mode == mode
  }

  claim never allocates

  if low > high { fail EmptyRange { low, high } }
  Bounds { low, high, mode }
}

// Whether a number is in the range.
pub fn Bounds.has(self, value: i128) -> Bool {
  claim result == (@low <= value <= @high)
  claim never allocates

  // Comparing Ints is several times as fast as ordering i128s, which branches on their signs.
  narrow = Int.wrap(value)
  narrow == value and @low <= narrow <= @high
}

// Brings a number into the range. It may be of any integer type, or come from wider bounds.
pub inline fn Bounds.convert(self, value: i128) -> Int fails OutOfRange {
  claim if @rejects(value) { fails OutOfRange } else { succeeds and result == @bound(value) }
  claim if fails OutOfRange(e) { e.reports(self, value) }
  claim never allocates

  match @mode {
    :reject if @has(value) => Int(value)
    :reject => fail OutOfRange { value, low: @low, high: @high }
    :clamp => @clamp(value)
    :wrap => @wrap(value)
  }
}

// Returns a + b.
pub inline fn Bounds.add(self, a: Int, b: Int) -> Int fails OutOfRange {
  claim if @rejects(a + b) { fails } else { succeeds and result == @bound(a + b) }
  claim if fails OutOfRange(e) { e.reports(self, a + b) }
  claim never allocates

  @convert(i128(a) + b)
}

// Returns a - b.
pub inline fn Bounds.sub(self, a: Int, b: Int) -> Int fails OutOfRange {
  claim if @rejects(a - b) { fails } else { succeeds and result == @bound(a - b) }
  claim if fails OutOfRange(e) { e.reports(self, a - b) }
  claim never allocates

  @convert(i128(a) - b)
}

// Returns -a.
pub inline fn Bounds.neg(self, a: Int) -> Int fails OutOfRange {
  claim if @rejects(-a) { fails } else { succeeds and result == @bound(-a) }
  claim if fails OutOfRange(e) { e.reports(self, -a) }
  claim never allocates

  @convert(-i128(a))
}

// Returns a * b.
pub inline fn Bounds.mul(self, a: Int, b: Int) -> Int fails OutOfRange {
  claim if @rejects(a * b) { fails } else { succeeds and result == @bound(a * b) }
  claim if fails OutOfRange(e) { e.reports(self, a * b) }
  claim never allocates

  @convert(i128(a) * b)
}

// Returns a / divisor, rounded by the given rule before it's bounded.
pub inline fn Bounds.div(self, a: Int, divisor: Int, rounding: Round) -> Int
    fails DivisionByZero | OutOfRange {
  spec rounded = quotient(a, divisor, rounding)

  claim if divisor == 0 { fails DivisionByZero }
  claim if divisor != 0 {
    if @rejects(rounded) { fails OutOfRange } else { succeeds and result == @bound(rounded) }
  }

  claim if fails OutOfRange(e) { divisor != 0 and e.reports(self, rounded) }
  claim never allocates

  @mul_div(a, 1, divisor, rounding)
}

// Returns a * b / divisor. The whole product is kept, however large it is, and the quotient is
// rounded once, before it's bounded.
pub inline fn Bounds.mul_div(self, a: Int, b: Int, divisor: Int, rounding: Round) -> Int
    fails DivisionByZero | OutOfRange {
  spec rounded = quotient(a * b, divisor, rounding)

  claim if divisor == 0 { fails DivisionByZero }
  claim if divisor != 0 {
    if @rejects(rounded) { fails OutOfRange } else { succeeds and result == @bound(rounded) }
  }

  claim if fails OutOfRange(e) { divisor != 0 and e.reports(self, rounded) }
  claim never allocates

  if divisor == 0 { fail DivisionByZero {} }
  @convert(divide(i128(a) * b, divisor, rounding))
}

// Returns a * b / divisor, rounded to a multiple of `step`, whose sign makes no difference. The
// exact quotient is rounded once, straight to a multiple, before it's bounded. So an answer that
// was clamped or wrapped needn't be a multiple.
pub inline fn Bounds.mul_div_to_step(
  self,
  a: Int,
  b: Int,
  divisor: Int,
  step: Int,
  rounding: Round,
) -> Int fails DivisionByZero | OutOfRange {
  spec rounded = multiple(a * b, divisor, step, rounding)

  claim if divisor == 0 or step == 0 { fails DivisionByZero }
  claim if divisor != 0 and step != 0 {
    if @rejects(rounded) { fails OutOfRange } else { succeeds and result == @bound(rounded) }
  }

  claim if fails OutOfRange(e) { divisor != 0 and step != 0 and e.reports(self, rounded) }
  claim never allocates

  if divisor == 0 or step == 0 { fail DivisionByZero {} }
  @convert(divide_to_step(i128(a) * b, divisor, step, rounding))
}

// A product of two Ints.
type Product = i128 where -(1 << 126) <= it <= 1 << 126

// Divides the magnitudes and then puts the sign back, which takes one division and no branch that
// depends on the remainder.
inline fn divide(dividend: Product, divisor: Int, rounding: Round) -> i128 {
  require divisor != 0
  claim result == quotient(dividend, divisor, rounding)

  is_negative = (dividend < 0) != (divisor < 0)
  top = dividend.abs()
  bottom = u64(i128(divisor).abs())
  whole = if u64.of(top) is some(narrow) { i128(narrow / bottom) } else { top / bottom }
  rest = u64(top - whole * bottom)
  magnitude = whole + Int(goes_up(whole, rest > 0, rest, bottom - rest, is_negative, rounding))
  if is_negative { -magnitude } else { magnitude }
}

// Counts whole steps by one division, since rounding to a whole number first would round twice, and
// take 14.9 to 20 as the nearest ten. It's apart from `divide`, which is faster for having a
// divisor that fits in 64 bits.
inline fn divide_to_step(dividend: Product, divisor: Int, step: Int, rounding: Round) -> i128 {
  require divisor != 0, step != 0
  claim result == multiple(dividend, divisor, step, rounding)

  is_negative = (dividend < 0) != (divisor < 0)
  stride = i128(step).abs()
  top = dividend.abs()
  bottom = i128(divisor).abs() * stride
  whole = top / bottom
  rest = top - whole * bottom
  steps = whole + Int(goes_up(whole, rest > 0, rest, bottom - rest, is_negative, rounding))
  magnitude = steps * stride
  if is_negative { -magnitude } else { magnitude }
}

// Whether a quotient's magnitude is rounded up from `whole`. The division left `rest` over, and was
// `to_next` short of one more. It's generic so that `divide` compares u64s, since i128s would make
// that a fifth slower. A T can't be compared with 0, so the caller says whether there's any rest.
inline fn goes_up<T: Ordered>(
  whole: i128,
  has_rest: Bool,
  rest: T,
  to_next: T,
  is_negative: Bool,
  rounding: Round,
) -> Bool {
  match rounding {
    :down => false
    :up => has_rest
    :floor => has_rest & is_negative
    :ceiling => has_rest & (not is_negative)
    :half_down => rest > to_next
    :half_up => rest >= to_next
    :half_even => (rest > to_next) | ((rest == to_next) & (whole % 2 == 1))
  }
}

inline fn Bounds.clamp(self, value: i128) -> Int {
  narrow = Int.wrap(value)
  if narrow == value { return narrow.clamp(@low, @high) }
  if value < 0 { @low } else { @high }
}

inline fn Bounds.wrap(self, value: i128) -> Int {
  claim result == @wrapped(value)

  // If the range's size is a power of two, only the low bits matter, and nothing is divided.
  span = u64(i128(@high) - @low)
  if span & (span +% 1) == 0 {
    bits = u64.wrap(value) -% u64.wrap(@low)
    proof masking_wraps(self, value, bits, span)
    return Int(i128(@low) + (bits & span))
  }

  if @has(value) { Int(value) } else { @wrap_by_dividing(value) }
}

// This is kept apart, and not marked inline, since it comes to some 300 instructions.
fn Bounds.wrap_by_dividing(self, value: i128) -> Int {
  claim result == @wrapped(value)

  size = i128(@high) - @low + 1

  // Near the ends of an i128 there's no room to subtract, until whole turns are taken off.
  offset = value.checked_sub(@low) else (value % size - @low)
  Int(@low + offset.floor_mod(size))
}

// The claims above are written in terms of these definitions, which are never compiled. Their Ints
// have no limits.

// Whether a call whose true result is `exact` fails.
pub spec fn Bounds.rejects(self, exact: Int) -> Bool {
  @mode == :reject and not (@low <= exact <= @high)
}

// Whether this failure holds the true result, and the ends of the range that rejected it.
pub spec fn OutOfRange.reports(self, bounds: Bounds, exact: Int) -> Bool {
  @value == exact and @low == bounds.low and @high == bounds.high
}

// What a call whose true result is `exact` returns, if it isn't rejected.
pub spec fn Bounds.bound(self, exact: Int) -> Int {
  match @mode {
    :reject => exact
    :clamp => max(@low, min(exact, @high))
    :wrap => @wrapped(exact)
  }
}

// The number in the range that's a whole number of turns away from `exact`.
pub spec fn Bounds.wrapped(self, exact: Int) -> Int {
  @low + (exact - @low).floor_mod(@high - @low + 1)
}

// The fraction dividend / divisor, rounded to an integer.
pub spec fn quotient(dividend: Int, divisor: Int, rounding: Round) -> Int {
  require divisor != 0

  top = if divisor < 0 { -dividend } else { dividend }
  bottom = if divisor < 0 { -divisor } else { divisor }
  below = top.floor_div(bottom)
  rest = top - below * bottom
  if rest == 0 { return below }

  above = below + 1
  toward_zero = if top < 0 { above } else { below }
  away_from_zero = if top < 0 { below } else { above }
  nearest = if 2 * rest < bottom { below } else { above }
  is_tie = 2 * rest == bottom
  match rounding {
    :floor => below
    :ceiling => above
    :down => toward_zero
    :up => away_from_zero
    :half_down => if is_tie { toward_zero } else { nearest }
    :half_up => if is_tie { away_from_zero } else { nearest }
    :half_even => if is_tie and below % 2 == 0 { below } else { nearest }
  }
}

// The fraction dividend / divisor, rounded to a multiple of the step.
pub spec fn multiple(dividend: Int, divisor: Int, step: Int, rounding: Round) -> Int {
  require divisor != 0, step != 0

  stride = max(step, -step)
  quotient(dividend, divisor * stride, rounding) * stride
}
