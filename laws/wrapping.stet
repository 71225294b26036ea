// Wrapping takes off only whole turns, so it makes no difference when in a formula it's done.
part of proved

// Going round the range any whole number of times ends where it began.
pub proof fn wrapping_drops_whole_turns(bounds: Bounds, start: Int, turns: Int) {
  require bounds.low <= start <= bounds.high
  claim bounds.wrapped(start + turns * size(bounds)) == start
  claim if bounds.mode == :wrap { bounds.bound(start + turns * size(bounds)) == start }
}

// Any calculation that's made of additions, subtractions, negations and multiplications. A chain is
// one in which every second operand is a number.
pub type Formula =
  | number(Int)
  | conversion(Formula)
  | sum(Formula, Formula)
  | difference(Formula, Formula)
  | negation(Formula)
  | product(Formula, Formula)

// Wrapping at each call gives the same answer as wrapping once at the end. A number is passed as
// it is, since an operand needn't be in the range.
pub fn wrap_at_each_call(bounds: Bounds, formula: Formula) -> Int {
  require bounds.mode == :wrap
  claim succeeds
    and result == if formula is :number(n) { n } else { bounds.wrapped(true_value(formula)) }

  match formula {
    :number(n) => n
    :conversion(a) => bounds.convert(wrap_at_each_call(bounds, a))
    :sum(a, b) => {
      (x, y) = (wrap_at_each_call(bounds, a), wrap_at_each_call(bounds, b))
      proof wrapping_early_changes_nothing(bounds, true_value(a), true_value(b), x, y)
      bounds.add(x, y)
    }
    :difference(a, b) => {
      (x, y) = (wrap_at_each_call(bounds, a), wrap_at_each_call(bounds, b))
      proof wrapping_early_changes_nothing(bounds, true_value(a), true_value(b), x, y)
      bounds.sub(x, y)
    }
    :negation(a) => {
      x = wrap_at_each_call(bounds, a)
      proof wrapping_early_changes_nothing(bounds, true_value(a), 0, x, 0)
      bounds.neg(x)
    }
    :product(a, b) => {
      (x, y) = (wrap_at_each_call(bounds, a), wrap_at_each_call(bounds, b))
      proof wrapping_early_changes_nothing(bounds, true_value(a), true_value(b), x, y)
      bounds.mul(x, y)
    }
  }
}

// What a formula comes to in unlimited integers.
pub spec fn true_value(formula: Formula) -> Int {
  match formula {
    :number(n) => n
    :conversion(a) => true_value(a)
    :sum(a, b) => true_value(a) + true_value(b)
    :difference(a, b) => true_value(a) - true_value(b)
    :negation(a) => -true_value(a)
    :product(a, b) => true_value(a) * true_value(b)
  }
}

// It makes no difference to one operation which of its operands were wrapped first.
proof fn wrapping_early_changes_nothing(bounds: Bounds, a: Int, b: Int, x: Int, y: Int) {
  require x == a or x == bounds.wrapped(a)
  require y == b or y == bounds.wrapped(b)

  claim bounds.wrapped(x + y) == bounds.wrapped(a + b)
  claim bounds.wrapped(x - y) == bounds.wrapped(a - b)
  claim bounds.wrapped(-x) == bounds.wrapped(-a)
  claim bounds.wrapped(x * y) == bounds.wrapped(a * b)

  i = if x == a { 0 } else { turns_in(bounds, a) }
  j = if y == b { 0 } else { turns_in(bounds, b) }

  // Each operand is a whole number of turns from its true value, and so each result is too.
  prove a == x + i * size(bounds) and b == y + j * size(bounds)
  whole_turns_apart(bounds, x + y, a + b, i + j)
  whole_turns_apart(bounds, x - y, a - b, i - j)
  whole_turns_apart(bounds, -x, -a, -i)
  whole_turns_apart(bounds, x * y, a * b, i * b + j * x)
}

// Numbers that are a whole number of turns apart wrap to the same number.
proof fn whole_turns_apart(bounds: Bounds, a: Int, b: Int, turns: Int) {
  require b == a + turns * size(bounds)
  claim bounds.wrapped(a) == bounds.wrapped(b)

  wrapping_drops_whole_turns(bounds, bounds.wrapped(a), turns_in(bounds, a) + turns)
}

// How many turns wrapping takes off a number.
spec fn turns_in(bounds: Bounds, true_result: Int) -> Int {
  claim true_result == bounds.wrapped(true_result) + result * size(bounds)

  (true_result - bounds.low).floor_div(size(bounds))
}

spec fn size(bounds: Bounds) -> Int { bounds.high - bounds.low + 1 }
