// One curve on a grid: its forces, and how high and how strong they are.
import ./grid { PointCount, padding }
import ./stretching { are_bounded, stretched }

pub data Curve {
  forces: [F64],
  // The largest force, either way. It says how far the curve can be scaled up, and nothing more.
  height: F64,
  // The hardest pull. If the curve never pulls by as much as one unit, it's the height.
  peak: F64,
  // The hardest pull that lasts, which a blip can't raise. If none does, it's the peak.
  held: F64,
  // The total pull, added up in the order that suits vectors.
  rough_total: F64,
  // Whether the forces are the samples themselves, whose total is the same in any order.
  is_whole: Bool,
}

// Far more than the share by which rounding can move a ratio of two rough totals.
pub const rough_error = 1e-9

// Every force is finite and within the height, and nothing is tiny unless they're all 0.
pub spec fn Curve.is_bounded(self, points: PointCount) -> Bool {
  @forces.size == points + padding
    and ((@held == 0.0 and @peak == 0.0 and @height == 0.0)
      or (1e-5 <= @peak <= @height <= 4e4 and 1e-5 <= @held <= @height))
    and (every force in @forces { force.abs() <= @height })
    and every at in points..points + padding { @forces[at] == 0.0 }
}

pub inline fn Curve.new(forces: [F64], points: PointCount, is_whole: Bool) -> Curve {
  require forces.size == points + padding
  spec extent = extent_of(forces, points)
  claim identical(result, Curve {
    forces,
    height: extent.height,
    peak: extent.peak,
    held: held_pull(forces, points) else extent.peak,
    rough_total: extent.rough_total,
    is_whole,
  })

  claim if are_bounded(forces, points) { result.is_bounded(points) }

  Extent { height, peak, rough_total } = extent_of(forces, points)
  held = held_pull(forces, points) else peak
  Curve { forces, height, peak, held, rough_total, is_whole }
}

pub spec fn curve_of(samples: [i16], points: PointCount) -> Curve {
  opaque

  require 1 <= samples.size <= points
  claim identical(result.forces, stretched(samples, points))

  forces = stretched(samples, points)
  Extent { height, peak, rough_total } = extent_of(forces, points)
  held = held_pull(forces, points) else peak
  Curve { forces, height, peak, held, rough_total, is_whole: samples.size == points }
}

// The total pull, added up from the catch to the finish.
pub fn Curve.total(self, points: PointCount) -> F64 {
  require points <= @forces.size

  if @is_whole { @rough_total } else { @forces[..points].sum(pull) }
}

// A reading below zero comes from the sensor, and says nothing of the rower's strength.
inline fn pull(force: F64) -> F64 {
  if force > 0.0 { force } else { 0.0 }
}

const lanes = 16

// What one pass over a curve's forces finds. The fields are as in a Curve.
type Extent { height: F64, peak: F64, rough_total: F64 }

inline fn extent_of(forces: [F64], points: PointCount) -> Extent {
  require forces.size == points + padding
  claim result.height == 0.0 or any force in forces { force.abs() == result.height }
  claim every at in 0..points { not (forces[at].abs() > result.height) }
  claim min(result.height, 1.0) <= result.peak <= result.height

  var heights = [0.0; lanes], peaks = [0.0; lanes], totals = [0.0; lanes]
  for at in 0..points by lanes {
    invariant every k in 0..lanes { 0.0 <= peaks[k] <= heights[k] }
    invariant every point in 0..min(at, points) {
      not (forces[point].abs() > heights[point % lanes])
    }

    for k in 0..lanes {
      (size, pulled) = (forces[at + k].abs(), pull(forces[at + k]))
      heights[k] = if size > heights[k] { size } else { heights[k] }
      peaks[k] = if pulled > peaks[k] { pulled } else { peaks[k] }
      totals[k] += pulled
    }
  }

  (height, peak) = (tallest(heights), tallest(peaks))
  Extent {
    height,
    peak: if peak >= 1.0 { peak } else { height },
    rough_total: combine(totals, (a, b) => a + b),
  }
}

// The most that's pulled at both ends of some twentieth of the drive, if that's a unit or more.
inline fn held_pull(forces: [F64], points: PointCount) -> F64? {
  require forces.size == points + padding
  claim if result is some(held) { held >= 1.0 and is_a_height(held, forces) }

  reach = points / 20
  var most = [0.0; lanes]
  for at in 0..points - reach by lanes {
    invariant every k in 0..lanes { is_a_height(most[k], forces) }

    for k in 0..lanes {
      (first, last) = (forces[at + k], forces[at + reach + k])
      both = if first < last { first } else { last }
      most[k] = if both > most[k] { both } else { most[k] }
    }
  }

  held = tallest(most)
  if held >= 1.0 { held } else { none }
}

spec fn is_a_height(height: F64, forces: [F64]) -> Bool {
  height == 0.0 or any force in forces { force.abs() == height }
}

inline fn tallest(heights: [F64; lanes]) -> F64 {
  proved require every height in heights { height >= 0.0 }
  claim (every height in heights { height <= result })
    and any height in heights { height == result }

  combine(heights, (a, b) => if a > b { a } else { b })
}

// Combines a vector's lanes by halves, so that few steps wait for each other.
inline fn combine(row: [F64; lanes], join: fn(F64, F64) -> F64) -> F64 {
  var eight = [0.0; 8], four = [0.0; 4]
  for k in 0..8 { eight[k] = join(row[k], row[k + 8]) }
  for k in 0..4 { four[k] = join(eight[k], eight[k + 4]) }
  join(join(four[0], four[2]), join(four[1], four[3]))
}
