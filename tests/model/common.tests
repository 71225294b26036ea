// The tests in this folder compare the package with a slow model of the rules in NOTES.md, which
// works in unlimited integers. This file has what they share: the model's bounds, and some inputs.
import big { Integer }
import bounded { Bounds, DivisionByZero, Mode, OutOfRange }
import ../extremes { least, most }

// How a call ended. A rejection has the true result, and the ends of the range.
pub type Outcome = number(Integer) | rejected(Integer, Int, Int) | division_by_zero

pub fn unlimited(n: i128) -> Integer { Integer.from_i128(n) }

pub fn model_convert(bounds: Bounds, true_result: Integer) -> Outcome {
  low = unlimited(bounds.low)
  high = unlimited(bounds.high)
  is_below = true_result.compare(low) < 0
  if not is_below and true_result.compare(high) <= 0 { return :number(true_result) }

  match bounds.mode {
    :reject => :rejected(true_result, bounds.low, bounds.high)
    :clamp => :number(if is_below { low } else { high })
    :wrap => {
      turns =
        true_result.sub(low).div_rem_floor(high.sub(low).add_int(1)) else panic("an empty range")
      :number(low.add(turns.remainder))
    }
  }
}

pub fn outcome(call: fn() -> Int fails DivisionByZero | OutOfRange) -> Outcome {
  number = call() catch problem {
    return match problem {
      DivisionByZero(_) => :division_by_zero
      OutOfRange(e) => :rejected(unlimited(e.value), e.low, e.high)
    }
  }

  :number(unlimited(number))
}

// Every range whose ends are among these numbers, in every mode.
pub fn bounds_between(ends: [Int]) -> List<Bounds> {
  var all = List<Bounds>()
  for low in ends {
    for high in ends.filter(end => end >= low) {
      for mode in Mode.all { all.push(Bounds(low, high, mode)) }
    }
  }

  all
}

pub const small = [-4, -3, -2, -1, 0, 1, 2, 3, 4]
pub const extreme = [least, least + 1, -(1 << 32), -1, 0, 2, 1 << 32, most - 1, most]
