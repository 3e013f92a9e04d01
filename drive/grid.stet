// A grid has two curves at the same number of points, ready to be aligned.
//
// Curves of different lengths have to be warped somewhere, and the cheapest alignment spends those
// steps on hiding differences in force. Then the same fault would be reported differently in a slow
// stroke and in a quick one. On a common grid, no warping at all means "the same rhythm".
//
// stretching.stet finds the forces at its points, grid_curve.stet their height, peak and total, and
// sample_paths.stet turns a path over the points back into one over the samples.
import ../dtw/alignment { Pair, SampleCount, max_samples }
import ./grid_curve { Curve, curve_of }
import ./stretching { forces_are_bounded, stretch, stretched }

// Even a coarse curve gets enough points to measure its timing to about 1% of the drive.
pub const min_points = 100

pub type PointCount = Int where min_points <= it <= max_samples

// Zeros follow a curve's points, so that vector code can run this far past the last one.
pub const padding = 32

// Two curves' forces at the same points, each with its padding.
pub data Grid { points: PointCount, best: Curve, stroke: Curve }
  where best.forces.size == points + padding and stroke.forces.size == points + padding

pub spec fn Grid.is_bounded(self) -> Bool {
  @best.is_bounded(@points) and @stroke.is_bounded(@points)
}

// Where a grid's forces are kept. A grid only borrows the part that was written for it.
pub data Room { best: List<F64> = [], stroke: List<F64> = [] }

pub inline fn point_count(best_size: SampleCount, stroke_size: SampleCount) -> PointCount {
  max(min_points, max(best_size, stroke_size))
}

pub fn Room.fill(edit self, best: [i16], stroke: [i16]) {
  require 1 <= best.size <= max_samples, 1 <= stroke.size <= max_samples
  claim min(@best.size, @stroke.size) >= point_count(best.size, stroke.size) + padding
  claim @holds(best, stroke)

  // A new stroke is seldom in the cache, so its start is fetched while the best one is stretched.
  for at in 0..min(stroke.size + 31, 512) by 32 { stroke.prefetch(at) }

  points = point_count(best.size, stroke.size)
  stretch(best, points, edit @best)
  stretch(stroke, points, edit @stroke)
}

// The grid of the two curves that the room was just filled with.
pub simd fn Room.grid(self, best: [i16], stroke: [i16]) -> Grid {
  from self
  require 1 <= best.size <= max_samples, 1 <= stroke.size <= max_samples
  require min(@best.size, @stroke.size) >= point_count(best.size, stroke.size) + padding
  proved require @holds(best, stroke)
  claim identical(result, grid_of(best, stroke))
  claim result.points >= best.size and result.points >= stroke.size
  claim result.is_bounded()
  claim if best.any(force => force != 0) { result.best.height > 0.0 }

  points = point_count(best.size, stroke.size)
  proof forces_are_bounded(best, points)
  proof forces_are_bounded(stroke, points)
  Grid {
    points,
    best: Curve(@best[..points + padding], points, best.size == points),
    stroke: Curve(@stroke[..points + padding], points, stroke.size == points),
  }
}

pub spec fn Room.holds(self, best: [i16], stroke: [i16]) -> Bool {
  require 1 <= best.size <= max_samples, 1 <= stroke.size <= max_samples

  points = point_count(best.size, stroke.size)
  min(@best.size, @stroke.size) >= points + padding
    and identical(@best[..points + padding], stretched(best, points))
    and identical(@stroke[..points + padding], stretched(stroke, points))
}

pub spec fn grid_of(best: [i16], stroke: [i16]) -> Grid {
  require 1 <= best.size <= max_samples, 1 <= stroke.size <= max_samples

  points = point_count(best.size, stroke.size)
  Grid { points, best: curve_of(best, points), stroke: curve_of(stroke, points) }
}

// The path that pairs each point with the same one of the other curve.
pub spec fn unwarped_path(points: PointCount) -> [Pair] {
  claim result.size == points
  claim every at in 0..points { result[at] == Pair { best: at, stroke: at } }

  range_list(0, points).map(at => Pair { best: at, stroke: at })
}
