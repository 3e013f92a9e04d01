// The curves that several tests share, and ways to change them.
import math { pi }
import ../demo/made_up { rounded }

pub type Curve = List<i16> where it.size >= 1

// At 100, this is the best stroke of most tests. It rises for 40 samples, holds at 4,000, and falls
// for the last 40. Each sample is a multiple of 100, so any whole percent of it is exact.
pub fn best_at(percent: Int) -> List<i16> {
  List.filled_by(100, i => i16(min(min(i, 40), 99 - i) * percent))
}

// That best, with a fifth of its peak added all through the leg drive.
pub fn harder_legs() -> List<i16> { with_added(best_at(100), 15, 50, 800) }

// It rises for 10 samples, holds at 4,000, and falls for the last 10.
pub fn steep() -> List<i16> { List.filled_by(100, i => i16(400 * min(min(i, 10), 99 - i))) }

// Rises by `rise` a sample, holds at 800, and falls by `fall` a sample.
pub fn trapezoid(rise: Int = 10, fall: Int = 8) -> List<i16> {
  List.filled_by(200, i => i16(min(min(rise * i, 800), fall * (199 - i))))
}

// A triangle or a smooth arch, whose peak of 800 comes at a fraction of the drive.
pub fn peaked(peak_at: F64, is_smooth: Bool) -> List<i16> {
  List.filled_by(200, i => {
    time = F64(i) / 199.0
    height = min(time / peak_at, (1.0 - time) / (1.0 - peak_at))
    rounded(800.0 * if is_smooth { (height * pi / 2.0).sin() } else { height })
  })
}

// Changes the samples from `from` up to, but not including, `to`.
pub fn with_added(take curve: List<i16>, from: Int, to: Int, extra: i16) -> List<i16> {
  for i in from..to { curve[i] += extra }
  curve
}

// The dip is in the body swing of a curve with 100 samples.
pub fn with_dip(take curve: List<i16>, depth: i16) -> List<i16> {
  with_added(curve, 55, 65, -depth)
}

pub fn at_effort(curve: [i16], percent: Int) -> List<i16> {
  made_up.scaled(curve, F64(percent) / 100.0)
}

pub fn padded(before: Size, drive: [i16], after: Size, force: i16 = 0) -> List<i16> {
  List.filled(before, force) + drive + List.filled(after, force)
}

// The same stroke, rowed evenly slower or quicker.
pub fn resampled(curve: [i16], size: Size) -> List<i16> {
  List.filled_by(size, at => {
    position = F64(at * (curve.size - 1)) / F64(size - 1)
    i = min(at * (curve.size - 1) / (size - 1), curve.size - 2)
    rounded(F64(curve[i]) + (position - F64(i)) * (F64(curve[i + 1]) - F64(curve[i])))
  })
}
