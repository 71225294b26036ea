// Integer arithmetic over a range that you choose. Each operation works out the true result, as
// unlimited integers would, and only then rejects, clamps or wraps it.

pub module

must not panic

// What happens to a result that's outside the range.
// - `reject`: the call fails with OutOfRange.
// - `clamp`: it becomes the nearer end of the range.
// - `wrap`: it goes round as on a clock, where the number after `high` is `low`.
pub type Mode = reject | clamp | wrap

// A range that includes both its ends, and what to do with results outside it. Values are plain
// Ints that don't carry their bounds, so an operand needn't be in the range.
pub data Bounds { low: Int, high: Int, mode: Mode } where low <= high

// There are no numbers from `low` to `high`.
pub data EmptyRange { low: Int, high: Int }

// The true result was `value`, which bounds from `low` to `high` rejected.
pub data OutOfRange { value: i128, low: Int, high: Int }

EmptyRange is Shown {
  fn text(self) -> Text { "the range from {@low} to {@high} is empty" }
}

OutOfRange is Shown {
  fn text(self) -> Text { "{@value} is outside the range from {@low} to {@high}" }
}

// Makes bounds from numbers that are only known at run time. A constant can be written as a record.
pub fn Bounds.new(low: Int, high: Int, mode: Mode) -> Bounds fails EmptyRange {
  claim fails == (low > high)
  claim if succeeds {
    result.low == low and result.high == high and result.mode == mode
  }

  if low > high { fail EmptyRange { low, high } }
  Bounds { low, high, mode }
}

// Whether a number is in the range.
pub fn Bounds.has(self, value: i128) -> Bool {
  claim result == (@low <= value <= @high)

  @low <= value <= @high
}

// Brings a number into the range. It may be of any integer type, or come from wider bounds.
pub fn Bounds.convert(self, value: i128) -> Int fails OutOfRange {
  claim if @rejects(value) { fails OutOfRange } else { succeeds and result == @bound(value) }
  claim if fails OutOfRange(e) { e.value == value and e.low == @low and e.high == @high }

  if @has(value) { return Int(value) }
  match @mode {
    :reject => fail OutOfRange { value, low: @low, high: @high }
    :clamp => if value < @low { @low } else { @high }
    :wrap => @wrap(value)
  }
}

// Returns a + b.
pub fn Bounds.add(self, a: Int, b: Int) -> Int fails OutOfRange {
  claim if @rejects(a + b) { fails } else { succeeds and result == @bound(a + b) }

  @convert(i128(a) + b)
}

// Returns a - b.
pub fn Bounds.sub(self, a: Int, b: Int) -> Int fails OutOfRange {
  claim if @rejects(a - b) { fails } else { succeeds and result == @bound(a - b) }

  @convert(i128(a) - b)
}

// Returns -a.
pub fn Bounds.neg(self, a: Int) -> Int fails OutOfRange {
  claim if @rejects(-a) { fails } else { succeeds and result == @bound(-a) }

  @convert(-i128(a))
}

// Returns a * b.
pub fn Bounds.mul(self, a: Int, b: Int) -> Int fails OutOfRange {
  claim if @rejects(a * b) { fails } else { succeeds and result == @bound(a * b) }

  @convert(i128(a) * b)
}

fn Bounds.wrap(self, value: i128) -> Int {
  claim result == @wrapped(value)

  size = i128(@high) - @low + 1

  // Near the ends of an i128 there's no room to subtract, until whole turns are taken off.
  offset = value.checked_sub(@low) else (value % size - @low)
  Int(@low + offset.floor_mod(size))
}

// The claims above are written in terms of these definitions, which are never compiled. Their Ints
// have no limits.

// Whether a call whose true result is `exact` fails.
pub spec fn Bounds.rejects(self, exact: Int) -> Bool {
  @mode == :reject and not (@low <= exact <= @high)
}

// What a call whose true result is `exact` returns, if it isn't rejected.
pub spec fn Bounds.bound(self, exact: Int) -> Int {
  match @mode {
    :reject => exact
    :clamp => max(@low, min(exact, @high))
    :wrap => @wrapped(exact)
  }
}

// The number in the range that's a whole number of turns away from `exact`.
pub spec fn Bounds.wrapped(self, exact: Int) -> Int {
  @low + (exact - @low).floor_mod(@high - @low + 1)
}
