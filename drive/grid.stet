// Stretches two curves to the same number of points before they're aligned.
//
// Curves of different lengths have to be warped somewhere, and the cheapest alignment spends those
// steps on hiding differences in force. Then the same fault would be reported differently in a slow
// stroke and in a quick one. On a common grid, no warping at all means "the same rhythm".
import ../dtw/alignment { Pair, max_samples }
import ../dtw/runs { Point, Run, longest_run }

// Even a coarse curve gets enough points to measure its timing to about 1% of the drive.
const min_points = 100

pub type PointCount = Int where min_points <= it <= max_samples
type SampleCount = Int where 1 <= it <= max_samples

pub fn point_count(best_size: Size, stroke_size: Size) -> PointCount {
  require best_size <= max_samples, stroke_size <= max_samples
  claim result >= best_size and result >= stroke_size

  max(min_points, max(best_size, stroke_size))
}

// Joins the samples with straight lines, and reads the force at evenly spaced points. Zeros follow,
// for the spare lanes of vectors.
pub fn stretch(samples: [i16], points: PointCount) -> List<F64> {
  require 1 <= samples.size <= points

  intervals = points - 1
  var forces = List.filled(points + longest_run, 0.0)
  for point in 0..points {
    position = point * (samples.size - 1)
    (before, past) = (position / intervals, position % intervals)
    rise = if past == 0 { 0 } else { Int(samples[before + 1]) - samples[before] }
    forces[point] = F64(samples[before]) + F64(rise * past) / F64(intervals)
  }

  forces
}

// Finds the sample that's nearest to a point, by multiplying in fixed point instead of dividing.
// Rounding the two fractions up adds less than 2^-18 to the quotient, which is too little to carry
// it past a whole number, since it's a multiple of 1 / intervals.
type Spacing { step: Fraction, half: Fraction }
type Fraction = Int where 0 <= it <= 1 << 32

fn Spacing.new(size: SampleCount, points: PointCount) -> Spacing {
  intervals = points - 1
  Spacing {
    step: ((size - 1) << 32).ceil_div(intervals),
    half: ((intervals / 2) << 32).ceil_div(intervals),
  }
}

inline fn Spacing.position(self, point: Point) -> Int { point * @step + @half }

// Turns a path over the grid's points into one over the curves' own samples.
pub simd fn sample_path(
  path: [Run],
  points: PointCount,
  best_size: SampleCount,
  stroke_size: SampleCount,
) -> List<Pair> {
  require best_size <= points, stroke_size <= points

  (best, stroke) = (Spacing(best_size, points), Spacing(stroke_size, points))
  var best_steps = [0; longest_run], stroke_steps = [0; longest_run]
  for k in 0..longest_run { best_steps[k] = k * best.step }
  for k in 0..longest_run { stroke_steps[k] = k * stroke.step }

  var pairs = List.filled(runs.pair_count(path) + longest_run, Pair { best: 0, stroke: 0 })
  var count = 0, last_best = -1, last_stroke = -1
  for run in path {
    (best_from, stroke_from) = (best.position(run.best), stroke.position(run.stroke))

    // A step of the shorter curve alone may not reach another of its samples.
    count -= Int(((best_from >> 32) == last_best) & ((stroke_from >> 32) == last_stroke))
    edit next = pairs[count..count + longest_run]
    for k in 0..longest_run {
      next[k] = Pair {
        best: (best_from + best_steps[k]) >> 32,
        stroke: (stroke_from + stroke_steps[k]) >> 32,
      }
    }

    count += run.size
    last_best = (best_from + (run.size - 1) * best.step) >> 32
    last_stroke = (stroke_from + (run.size - 1) * stroke.step) >> 32
  }

  pairs.truncate(count)

  // If both curves are coarser than the grid, pairs repeat inside a run as well.
  if max(best_size, stroke_size) < points {
    pairs.dedup()
    pairs.shrink_to_fit()
  }

  pairs
}
