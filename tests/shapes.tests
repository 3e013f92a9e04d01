// The curves that several tests share, and ways to change them.
import ../demo/made_up

pub type Curve = List<i16> where it.size >= 1

// At 100, this is the best stroke of most tests. It rises for 40 samples, holds at 4,000, and falls
// for the last 40. Each sample is a multiple of 100, so any whole percent of it is exact.
pub fn best_at(percent: Int) -> List<i16> {
  List.filled_by(100, i => i16(min(min(i, 40), 99 - i) * percent))
}

// That best, with a fifth of its peak added all through the leg drive.
pub fn harder_legs() -> List<i16> { with_added(best_at(100), 15, 50, 800) }

// It rises for 10 samples, holds at 4,000, and falls for the last 10.
pub fn steep() -> List<i16> { List.filled_by(100, i => i16(400 * min(min(i, 10), 99 - i))) }

// Changes the samples from `from` up to, but not including, `to`.
pub fn with_added(take curve: List<i16>, from: Int, to: Int, extra: i16) -> List<i16> {
  for i in from..to { curve[i] += extra }
  curve
}

// The dip is in the body swing of a curve with 100 samples.
pub fn with_dip(take curve: List<i16>, depth: i16) -> List<i16> {
  with_added(curve, 55, 65, -depth)
}

pub fn at_effort(curve: [i16], percent: Int) -> List<i16> {
  made_up.scaled(curve, F64(percent) / 100.0)
}

pub fn padded(before: Size, drive: [i16], after: Size, force: i16 = 0) -> List<i16> {
  List.filled(before, force) + drive + List.filled(after, force)
}
