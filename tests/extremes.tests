// The ends of an Int, and the range between them, for all the tests to share.
import bounded { Bounds, Mode }

pub const least = Int.min_value()
pub const most = Int.max_value()

pub fn widest(mode: Mode) -> Bounds { Bounds(least, most, mode) }
