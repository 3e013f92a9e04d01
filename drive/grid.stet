// Stretches two curves to the same number of points before they're aligned.
//
// Curves of different lengths have to be warped somewhere, and the cheapest alignment spends those
// steps on hiding differences in force. Then the same fault would be reported differently in a slow
// stroke and in a quick one. On a common grid, no warping at all means "the same rhythm".
import ../dtw/alignment { Pair, covers, is_step, max_samples }
import ../dtw/runs { Path, Point, Run, longest_run, pairs_in }
import ../dtw/scratch { make_room }

part proofs/sample_path

// Even a coarse curve gets enough points to measure its timing to about 1% of the drive.
const min_points = 100

pub type PointCount = Int where min_points <= it <= max_samples
type SampleCount = Int where 1 <= it <= max_samples

// Zeros follow a curve's points, so that vector code can run this far past the last one.
pub const padding = 32

pub data Curve {
  // What's after the padding is left over from longer curves.
  forces: List<F64> = [],
  // The largest force, either way.
  height: F64 = 0.0,
  // The total force, either way, added up in the order that suits vectors.
  rough_total: F64 = 0.0,
  // Whether the forces are the samples themselves, whose total is the same in any order.
  is_whole: Bool = true,
}

// Far more than the share by which rounding can move a ratio of two rough totals.
pub const rough_error = 1e-9

// The total force, either way, added up from the catch to the finish.
pub fn Curve.total(self, points: PointCount) -> F64 {
  if @is_whole { @rough_total } else { @forces[..points].sum(force => force.abs()) }
}

// Two curves' forces at the same points. It's filled again for each stroke, but always with the
// same best one.
pub data Grid {
  points: PointCount = min_points,
  best: Curve = Curve {},
  stroke: Curve = Curve {},
  // The best's total for each number of points from min_points, or 0 if it hasn't been needed.
  best_totals: List<F64> = [],
}

pub fn Grid.best_total(edit self) -> F64 {
  make_room(edit @best_totals, @points - min_points + 1, 0.0)
  edit total = @best_totals[@points - min_points]
  if total == 0.0 { total = @best.total(@points) }
  total
}

pub fn Grid.fill(edit self, best: [i16], stroke: [i16]) {
  require 1 <= best.size <= max_samples, 1 <= stroke.size <= max_samples
  claim @points >= best.size and @points >= stroke.size

  // A new stroke is seldom in the cache, so its start is fetched while the best one is stretched.
  for at in 0..min(stroke.size + 31, 512) by 32 { stroke.prefetch(at) }

  @points = max(min_points, max(best.size, stroke.size))
  @best.stretch(best, @points)
  @stroke.stretch(stroke, @points)
}

// The best's forces and the stroke's, each with its padding.
pub inline fn Grid.forces(self) -> ([F64], [F64]) {
  claim result.0.size == @points + padding and result.1.size == @points + padding

  (@best.forces[..@points + padding], @stroke.forces[..@points + padding])
}

const lanes = 16

// Joins the samples with straight lines, and reads the force at evenly spaced points.
simd fn Curve.stretch(edit self, samples: [i16], points: PointCount) {
  require 1 <= samples.size <= points

  make_room(edit @forces, points + padding, 0.0)
  edit forces = @forces[..points + padding]
  for k in 0..padding { forces[points + k] = 0.0 }
  if samples.size == points {
    for block in 0..points by lanes {
      at = min(block, points - lanes)  // The last block overlaps the one before.
      var row = [i32(0); lanes]
      for k in 0..lanes { row[k] = samples[at + k] }
      for k in 0..lanes { forces[at + k] = F64(row[k]) }
    }
  } else if samples.size > lanes {
    interpolate(samples, samples.size, points, edit forces)
  } else {
    var longer = [i16(0); lanes + 1]
    longer[..samples.size].copy_from(samples)
    interpolate(longer, samples.size, points, edit forces)
  }

  var heights = [0.0; lanes], totals = [0.0; lanes]
  for at in 0..points by lanes {
    for k in 0..lanes {
      size = forces[at + k].abs()
      heights[k] = if size > heights[k] { size } else { heights[k] }
      totals[k] += size
    }
  }

  @height = combine(heights, (a, b) => if a > b { a } else { b })
  @rough_total = combine(totals, (a, b) => a + b)
  @is_whole = samples.size == points
}

// Combines a vector's lanes by halves, so that few steps wait for each other.
pub inline fn combine(row: [F64; lanes], join: fn(F64, F64) -> F64) -> F64 {
  var eight = [0.0; 8], four = [0.0; 4]
  for k in 0..8 { eight[k] = join(row[k], row[k + 8]) }
  for k in 0..4 { four[k] = join(eight[k], eight[k + 4]) }
  join(join(four[0], four[2]), join(four[1], four[3]))
}

// A position among a block of samples, in units of 2^-24, and rounded up as a Fraction is.
type Place = u32 where it < lanes << 24

// A point that's `past` of the grid's intervals beyond a sample has that sample's force, and
// rise * past / intervals more. A block of points lies among one block of samples and the next one.
inline fn interpolate(samples: [i16], size: SampleCount, points: PointCount, edit forces: [F64]) {
  require size < points, size <= samples.size, lanes < samples.size, points <= forces.size

  intervals = points - 1
  step = fraction(size - 1, intervals)

  // These two add up to 1 / intervals with twice a float's precision, which is enough for a product
  // to round just as the quotient would.
  inverse = 1.0 / F64(intervals)
  inverse_rest = (-inverse).mul_add(F64(intervals), 1.0) * inverse

  // How far each lane is from its block's start, in fixed point and in the grid's intervals.
  var lane_places = [Place(0); lanes], lane_offsets = [0.0; lanes]
  for k in 0..lanes { lane_places[k] = Place(u32(k) * u32((step >> 8) + 1)) }
  for k in 0..lanes { lane_offsets[k] = F64(k) * F64(size - 1) }

  for block in 0..intervals by lanes {
    at = min(block, intervals - lanes)  // The last block overlaps the one before.
    first = min((at * step) >> 32, samples.size - 1 - lanes)
    window = samples[first..first + lanes + 1]
    var lows = [i32(0); lanes], rises = [i32(0); lanes]
    for k in 0..lanes { lows[k] = window[k] }
    for k in 0..lanes { rises[k] = i32(window[k + 1]) - window[k] }

    place = Place(((at * step) >> 8) + 1 - (first << 24))
    var before = [i32(0); lanes], low = [i32(0); lanes], rise = [i32(0); lanes]
    for k in 0..lanes { before[k] = i32((place + lane_places[k]) >> 24) }
    for k in 0..lanes { low[k] = lows[Int(before[k])] }
    for k in 0..lanes { rise[k] = rises[Int(before[k])] }

    offset = F64(at * (size - 1) - first * intervals)
    for k in 0..lanes {
      past = F64(before[k]).mul_add(-F64(intervals), offset + lane_offsets[k])
      part = F64(rise[k]) * past
      forces[at + k] = F64(low[k]) + part.mul_add(inverse, part * inverse_rest)
    }
  }

  forces[intervals] = F64(samples[size - 1])
}

// A fraction of at most 1, in units of 2^-32. It's rounded up, so that a multiple of it is never
// short of a whole number that it should reach. The excess stays under 2^-17, which is too little
// to reach one that it shouldn't, since the exact multiple is at least 1 / intervals short of that.
type Fraction = Int where 0 <= it <= 1 << 32

fn fraction(count: Int, intervals: Int) -> Fraction {
  require 0 <= count <= intervals, 0 < intervals < max_samples
  claim 0 <= result * intervals - (count << 32) < intervals

  (count << 32).ceil_div(intervals)
}

// Finds the sample that's nearest to a point, by multiplying instead of dividing.
type Spacing { step: Fraction, half: Fraction }

fn Spacing.new(size: SampleCount, points: PointCount) -> Spacing {
  require size <= points
  claim result.fits(size, points)

  intervals = points - 1
  Spacing { step: fraction(size - 1, intervals), half: fraction(intervals / 2, intervals) }
}

inline fn Spacing.position(self, point: Point) -> Int { point * @step + @half }

// How many points a grid has, and how many samples each of its curves had.
pub spec data Sampling { points: PointCount, best_size: SampleCount, stroke_size: SampleCount }
  where best_size <= points and stroke_size <= points

pub spec fn nearest_sample(point: Int, size: SampleCount, points: PointCount) -> Int {
  opaque

  claim 0 <= result < size

  intervals = points - 1
  (point.clamp(0, intervals) * (size - 1) + intervals / 2) / intervals
}

pub spec fn Sampling.pair(self, pair: Pair) -> Pair {
  Pair {
    best: nearest_sample(pair.best, @best_size, @points),
    stroke: nearest_sample(pair.stroke, @stroke_size, @points),
  }
}

// A path over the grid, with each point moved to its nearest sample.
pub spec fn Sampling.path(self, path: [Pair]) -> [Pair] { @pairs(path).deduped() }

pub spec fn Sampling.pairs(self, path: [Pair]) -> [Pair] { path.map(pair => @pair(pair)) }

// The path that pairs each point with the same one of the other curve.
pub spec fn unwarped_path(points: PointCount) -> [Pair] {
  claim result.size == points
  claim every at in 0..points { result[at] == Pair { best: at, stroke: at } }

  range_list(0, points).map(at => Pair { best: at, stroke: at })
}

// Turns a path over the grid's points into one over the curves' own samples.
pub simd fn sample_path(
  path: Path,
  points: PointCount,
  best_size: SampleCount,
  stroke_size: SampleCount,
) -> List<Pair> {
  require best_size <= points, stroke_size <= points
  proved require path.spans(points)
  spec sampling = Sampling { points, best_size, stroke_size }
  claim result == sampling.path(pairs_in(path.runs))
  claim covers(result, best_size, stroke_size)

  (best, stroke) = (Spacing(best_size, points), Spacing(stroke_size, points))
  steps = Steps(best, stroke)
  var pairs = List.filled(path.pairs + longest_run, Pair { best: 0, stroke: 0 })
  var count = 0, last_best = -1, last_stroke = -1
  proof unfold pairs_in(path.runs[path.runs.size..])
  for at, run in reverse path.runs {
    invariant 0 <= count <= path.runs[at..].sum(done => done.size)
    invariant if count == 0 {
      last_best == -1
    } else {
      pairs[count - 1] == Pair { best: last_best, stroke: last_stroke }
    }

    invariant sampling.stands_for(pairs[..count], pairs_in(path.runs[at..]))

    spec earlier = pairs[..count]
    prove path.runs[at..].sum(done => done.size)
      == run.size + path.runs[at + 1..].sum(done => done.size)
      <= path.pairs
    (best_from, stroke_from) = (best.position(run.best), stroke.position(run.stroke))
    proof run_is_nearest(sampling, run, best, stroke)

    // A step of the shorter curve alone may not reach another of its samples.
    count -= Int(((best_from >> 32) == last_best) & ((stroke_from >> 32) == last_stroke))
    steps.write(best_from, stroke_from, edit pairs[count..count + longest_run])
    prove every k in 0..run.size { pairs[count + k] == sampling.pair(run.pairs()[k]) }
    prove pairs[..count + run.size] == earlier[..count] + sampling.pairs(run.pairs())
    proof one_more_run(sampling, earlier, count, path.runs[at..])
    count += run.size
    last_best = (best_from + (run.size - 1) * best.step) >> 32
    last_stroke = (stroke_from + (run.size - 1) * stroke.step) >> 32
  }

  pairs.truncate(count)
  proof samples_are_covered(sampling, pairs_in(path.runs))
  proof if sampling.is_fine() { nothing_to_drop(pairs) }
  if max(best_size, stroke_size) < points { drop_repeats(edit pairs) }
  pairs
}

// What `sample_path` gives for the unwarped path.
pub simd fn unwarped_sample_path(
  points: PointCount,
  best_size: SampleCount,
  stroke_size: SampleCount,
) -> List<Pair> {
  require best_size <= points, stroke_size <= points
  spec sampling = Sampling { points, best_size, stroke_size }
  claim result == sampling.path(unwarped_path(points))
  claim covers(result, best_size, stroke_size)

  (best, stroke) = (Spacing(best_size, points), Spacing(stroke_size, points))
  steps = Steps(best, stroke)
  var pairs = List.filled(points.round_up(longest_run), Pair { best: 0, stroke: 0 })
  for from in 0..points by longest_run {
    invariant every at in 0..min(from, points) {
      pairs[at] == sampling.pair(Pair { best: at, stroke: at })
    }

    steps.write(best.position(from), stroke.position(from), edit pairs[from..from + longest_run])
    prove every at in from..min(from + longest_run, points) {
      pairs[at] == sampling.pair(Pair { best: at, stroke: at })
    } by {
      is_nearest(best, best_size, points, at)
      is_nearest(stroke, stroke_size, points, at)
      prove pairs[at] == Pair {
        best: (best.position(from) + (at - from) * best.step) >> 32,
        stroke: (stroke.position(from) + (at - from) * stroke.step) >> 32,
      }
    }
  }

  pairs.truncate(points)
  prove pairs == sampling.pairs(unwarped_path(points))
  proof samples_are_covered(sampling, unwarped_path(points))
  proof if sampling.is_fine() {
    prove every at in 1..points { pairs[at - 1] != pairs[at] } by { is_apart(sampling, at, at) }
    nothing_to_drop(pairs)
  }

  if max(best_size, stroke_size) < points { drop_repeats(edit pairs) }
  pairs
}

// How far the best's position and the stroke's move in each step of a run, in turns, as in a Pair.
type Steps { moves: [Move; 2 * longest_run] }
type Move = Int where 0 <= it <= longest_run << 32

inline fn Steps.new(best: Spacing, stroke: Spacing) -> Steps {
  claim every k in 0..longest_run {
    result.moves[2 * k] == k * best.step and result.moves[2 * k + 1] == k * stroke.step
  }

  var moves = [Move(0); 2 * longest_run]
  for k in 0..2 * longest_run {
    moves[k] = k / 2 * if k % 2 == 0 { best.step } else { stroke.step }
  }

  Steps { moves }
}

inline fn Steps.write(self, best_from: Int, stroke_from: Int, edit pairs: [Pair]) {
  require pairs.size == longest_run, 0 <= best_from < 1 << 47, 0 <= stroke_from < 1 << 47
  claim every k in 0..longest_run {
    pairs[k] == Pair {
      best: (best_from + @moves[2 * k]) >> 32,
      stroke: (stroke_from + @moves[2 * k + 1]) >> 32,
    }
  }

  var samples = [0; 2 * longest_run]
  for k in 0..2 * longest_run {
    samples[k] = (@moves[k] + if k % 2 == 0 { best_from } else { stroke_from }) >> 32
  }

  for k in 0..longest_run {
    pairs[k] = Pair { best: samples[2 * k], stroke: samples[2 * k + 1] }
  }
}

// If both curves are coarser than the grid, pairs repeat inside a run.
fn drop_repeats(edit pairs: List<Pair>) {
  pairs.dedup()
  pairs.shrink_to_fit()
}
