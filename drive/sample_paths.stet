// Turns a path over a grid's points into one over the curves' own samples.
import ../dtw/alignment { Pair, SampleCount, covers, is_step, max_samples }
import ../dtw/runs { Path, Point, Run, longest_run, pairs_in }
import ./grid { PointCount, unwarped_path }
import ./stretching { Fraction, fraction }

part proofs/sample_path

// Finds the sample that's nearest to a point, by multiplying instead of dividing.
type Spacing { step: Fraction, half: Fraction }

fn Spacing.new(size: SampleCount, points: PointCount) -> Spacing {
  require size <= points
  claim result.fits(size, points)

  intervals = points - 1
  Spacing { step: fraction(size - 1, intervals), half: fraction(intervals / 2, intervals) }
}

inline fn Spacing.position(self, point: Point) -> Int { point * @step + @half }

// How many points a grid has, and how many samples each of its curves had.
pub spec data Sampling { points: PointCount, best_size: SampleCount, stroke_size: SampleCount }
  where best_size <= points and stroke_size <= points

pub spec fn nearest_sample(point: Int, size: SampleCount, points: PointCount) -> Int {
  opaque

  claim 0 <= result < size

  intervals = points - 1
  (point.clamp(0, intervals) * (size - 1) + intervals / 2) / intervals
}

pub spec fn Sampling.pair(self, pair: Pair) -> Pair {
  Pair {
    best: nearest_sample(pair.best, @best_size, @points),
    stroke: nearest_sample(pair.stroke, @stroke_size, @points),
  }
}

// A path over the grid, with each point moved to its nearest sample.
pub spec fn Sampling.path(self, path: [Pair]) -> [Pair] { @pairs(path).deduped() }

pub spec fn Sampling.pairs(self, path: [Pair]) -> [Pair] { path.map(pair => @pair(pair)) }

// Moves each point of a path to its nearest sample, and drops the pairs that then repeat.
pub simd fn sample_path(
  path: Path,
  points: PointCount,
  best_size: SampleCount,
  stroke_size: SampleCount,
) -> List<Pair> {
  require best_size <= points, stroke_size <= points
  proved require path.spans(points)
  spec sampling = Sampling { points, best_size, stroke_size }
  claim result == sampling.path(pairs_in(path.runs))
  claim covers(result, best_size, stroke_size)

  (best, stroke) = (Spacing(best_size, points), Spacing(stroke_size, points))
  steps = Steps(best, stroke)
  var pairs = List.filled(path.pairs + longest_run, Pair { best: 0, stroke: 0 })
  var count = 0, last_best = -1, last_stroke = -1
  for at, run in reverse path.runs {
    invariant 0 <= count <= path.runs[at..].sum(done => done.size)
    invariant if count == 0 {
      last_best == -1
    } else {
      pairs[count - 1] == Pair { best: last_best, stroke: last_stroke }
    }

    invariant sampling.stands_for(pairs[..count], pairs_in(path.runs[at..]))

    spec earlier = pairs[..count]
    prove path.runs[at..].sum(done => done.size)
      == run.size + path.runs[at + 1..].sum(done => done.size)
      <= path.pairs
    (best_from, stroke_from) = (best.position(run.best), stroke.position(run.stroke))
    proof run_is_nearest(sampling, run, best, stroke)

    // A step of the shorter curve alone may not reach another of its samples.
    count -= Int(((best_from >> 32) == last_best) & ((stroke_from >> 32) == last_stroke))
    steps.write(best_from, stroke_from, edit pairs[count..count + longest_run])
    prove every k in 0..run.size { pairs[count + k] == sampling.pair(run.pairs()[k]) }
    prove pairs[..count + run.size] == earlier[..count] + sampling.pairs(run.pairs())
    proof one_more_run(sampling, earlier, count, path.runs[at..])
    count += run.size
    last_best = (best_from + (run.size - 1) * best.step) >> 32
    last_stroke = (stroke_from + (run.size - 1) * stroke.step) >> 32
  }

  pairs.truncate(count)
  proof samples_are_covered(sampling, pairs_in(path.runs))
  proof if sampling.is_fine() { nothing_to_drop(pairs) }
  if max(best_size, stroke_size) < points { drop_repeats(edit pairs) }
  pairs
}

// What `sample_path` gives for the unwarped path.
pub simd fn unwarped_sample_path(
  points: PointCount,
  best_size: SampleCount,
  stroke_size: SampleCount,
) -> List<Pair> {
  require best_size <= points, stroke_size <= points
  spec sampling = Sampling { points, best_size, stroke_size }
  claim result == sampling.path(unwarped_path(points))
  claim covers(result, best_size, stroke_size)

  (best, stroke) = (Spacing(best_size, points), Spacing(stroke_size, points))
  steps = Steps(best, stroke)
  var pairs = List.filled(points.round_up(longest_run), Pair { best: 0, stroke: 0 })
  for from in 0..points by longest_run {
    invariant every at in 0..min(from, points) {
      pairs[at] == sampling.pair(Pair { best: at, stroke: at })
    }

    steps.write(best.position(from), stroke.position(from), edit pairs[from..from + longest_run])
    prove every at in from..min(from + longest_run, points) {
      pairs[at] == sampling.pair(Pair { best: at, stroke: at })
    } by {
      is_nearest(best, best_size, points, at)
    }
  }

  pairs.truncate(points)
  prove pairs == sampling.pairs(unwarped_path(points))
  proof samples_are_covered(sampling, unwarped_path(points))
  proof if sampling.is_fine() {
    prove every at in 1..points { pairs[at - 1] != pairs[at] }
    nothing_to_drop(pairs)
  }

  if max(best_size, stroke_size) < points { drop_repeats(edit pairs) }
  pairs
}

// How far the best's position and the stroke's move in each step of a run, in turns, as in a Pair.
type Steps { moves: [Move; 2 * longest_run] }
type Move = Int where 0 <= it <= longest_run << 32

inline fn Steps.new(best: Spacing, stroke: Spacing) -> Steps {
  claim every k in 0..longest_run {
    result.moves[2 * k] == k * best.step and result.moves[2 * k + 1] == k * stroke.step
  }

  var moves = [Move(0); 2 * longest_run]
  for k in 0..2 * longest_run {
    moves[k] = k / 2 * if k % 2 == 0 { best.step } else { stroke.step }
  }

  Steps { moves }
}

inline fn Steps.write(self, best_from: Int, stroke_from: Int, edit pairs: [Pair]) {
  require pairs.size == longest_run, 0 <= best_from < 1 << 47, 0 <= stroke_from < 1 << 47
  claim every k in 0..longest_run {
    pairs[k] == Pair {
      best: (best_from + @moves[2 * k]) >> 32,
      stroke: (stroke_from + @moves[2 * k + 1]) >> 32,
    }
  }

  var samples = [0; 2 * longest_run]
  for k in 0..2 * longest_run {
    samples[k] = (@moves[k] + if k % 2 == 0 { best_from } else { stroke_from }) >> 32
  }

  for k in 0..longest_run {
    pairs[k] = Pair { best: samples[2 * k], stroke: samples[2 * k + 1] }
  }
}

// If both curves are coarser than the grid, pairs repeat inside a run.
fn drop_repeats(edit pairs: List<Pair>) {
  pairs.dedup()
  pairs.shrink_to_fit()
}
