// A program that uses the package, once in each mode.
import bounded { Bounds, DivisionByZero, OutOfRange }

const sample = Bounds(-32_768, 32_767, :clamp)
const cents = Bounds(0, Int.max_value(), :reject)
const hour = Bounds(1, 12, :wrap)

// Mixes two samples, and clips a peak that's too loud. The package's claims prove that clamping
// can't fail, and that the result fits an i16.
fn mix(voice: i16, music: i16) -> i16 {
  claim never panics

  i16(sample.add(voice, music) catch _ { never })
}

// Charges for the seconds of a plan that were used, to the nearest cent.
fn print_charge(price: Int, used: Int, length: Int) {
  charge = cents.mul_div(price, used, length, :half_even) catch problem {
    match problem {
      DivisionByZero(_) => Console.print("No charge: the plan has no length")
      OutOfRange(e) => Console.print("No charge: {e.value} cents isn't a valid amount")
    }

    return
  }

  Console.print("Charge: {charge.with_commas()} cents")
}

fn main() {
  Console.print("Mixed: {mix(1000, 2000)}, and clipped: {mix(30_000, 10_000)}")

  // The price times the seconds is too large for an Int, though the charge isn't.
  year = 365 * 24 * 60 * 60
  print_charge(1_000_000_000_000, year / 3, year)
  print_charge(1200, -year, year)
  print_charge(1200, 0, 0)

  Console.print("Five hours after 9 o'clock it's {hour.add(9, 5)} o'clock")
}
