// Stretches two curves to the same number of points before they're aligned.
//
// Curves of different lengths have to be warped somewhere, and the cheapest alignment spends those
// steps on hiding differences in force. Then the same fault would be reported differently in a slow
// stroke and in a quick one. On a common grid, no warping at all means "the same rhythm".
import ../dtw/alignment { Pair, covers, is_step, max_samples }

// Even a coarse curve gets enough points to measure its timing to about 1% of the drive.
const min_points = 100

pub type PointCount = Int where min_points <= it <= max_samples

pub fn point_count(best_size: Size, stroke_size: Size) -> PointCount {
  require best_size <= max_samples, stroke_size <= max_samples
  claim result >= best_size and result >= stroke_size

  max(min_points, max(best_size, stroke_size))
}

// Joins the samples with straight lines, and reads the force at evenly spaced points.
pub fn stretch(samples: [i16], points: PointCount) -> List<F64> {
  require 1 <= samples.size <= points
  claim result.size == points

  intervals = points - 1
  List.filled_by(points, point => {
    position = point * (samples.size - 1)
    (before, past) = (position / intervals, position % intervals)
    rise = if past == 0 { 0 } else { Int(samples[before + 1]) - samples[before] }
    F64(samples[before]) + F64(rise * past) / F64(intervals)
  })
}

// Turns a path over the grid's points into one over the curves' own samples.
pub fn sample_path(
  path: [Pair],
  points: PointCount,
  best_size: Size,
  stroke_size: Size,
) -> List<Pair> {
  require 1 <= best_size <= points, 1 <= stroke_size <= points
  proved require covers(path, points, points)
  claim covers(result, best_size, stroke_size)

  var samples: List<Pair> = [Pair { best: 0, stroke: 0 }]
  for at in 1..path.size {
    invariant covers(
      samples,
      nearest_sample(path[at - 1].best, points, best_size) + 1,
      nearest_sample(path[at - 1].stroke, points, stroke_size) + 1,
    )

    invariant path[at - 1].best >= 0 and path[at - 1].stroke >= 0

    proof skips_no_sample(path[at - 1].best, path[at].best, points, best_size)
    proof skips_no_sample(path[at - 1].stroke, path[at].stroke, points, stroke_size)
    nearest = Pair {
      best: nearest_sample(path[at].best, points, best_size),
      stroke: nearest_sample(path[at].stroke, points, stroke_size),
    }

    if nearest != samples[samples.size - 1] { samples.push(nearest) }
  }

  samples
}

fn nearest_sample(point: Int, points: PointCount, size: Size) -> Int {
  intervals = points - 1
  (point * (size - 1) + intervals / 2) / intervals
}

// The points are at least as close together as the samples.
proof fn skips_no_sample(from: Int, to: Int, points: PointCount, size: Size) {
  require 1 <= size <= points, 0 <= from <= to <= from + 1
  claim 0 <= nearest_sample(to, points, size) - nearest_sample(from, points, size) <= 1
}
