// Stretches two curves to the same number of points before they're aligned.
//
// Curves of different lengths have to be warped somewhere, and the cheapest alignment spends those
// steps on hiding differences in force. Then the same fault would be reported differently in a slow
// stroke and in a quick one. On a common grid, no warping at all means "the same rhythm".
import ../dtw/alignment { Pair, covers, is_step, max_samples }
import ../dtw/runs { Path, Point, Run, longest_run, pairs_in }
import ../dtw/scratch { make_room }

part proofs/sample_path, proofs/stretch

// Even a coarse curve gets enough points to measure its timing to about 1% of the drive.
pub const min_points = 100

pub type PointCount = Int where min_points <= it <= max_samples
type SampleCount = Int where 1 <= it <= max_samples

// Zeros follow a curve's points, so that vector code can run this far past the last one.
pub const padding = 32

pub data Curve {
  forces: [F64],
  // The largest force, either way. It says how far the curve can be scaled up, and nothing more.
  height: F64,
  // The hardest pull. If the curve never pulls by as much as one unit, it's the height.
  peak: F64,
  // The hardest pull that lasts, which a blip can't raise. If none does, it's the peak.
  held: F64,
  // The total pull, added up in the order that suits vectors.
  rough_total: F64,
  // Whether the forces are the samples themselves, whose total is the same in any order.
  is_whole: Bool,
}

// Far more than the share by which rounding can move a ratio of two rough totals.
pub const rough_error = 1e-9

// A reading below zero comes from the sensor, and says nothing of the rower's strength.
inline fn pull(force: F64) -> F64 {
  if force > 0.0 { force } else { 0.0 }
}

// The total pull, added up from the catch to the finish.
pub fn Curve.total(self, points: PointCount) -> F64 {
  require points <= @forces.size

  if @is_whole { @rough_total } else { @forces[..points].sum(pull) }
}

// Two curves' forces at the same points, each with its padding.
pub data Grid { points: PointCount, best: Curve, stroke: Curve }
  where best.forces.size == points + padding and stroke.forces.size == points + padding

// Every force is finite and within the height, and nothing is tiny unless they're all 0.
pub spec fn Curve.is_bounded(self, points: PointCount) -> Bool {
  @forces.size == points + padding
    and ((@held == 0.0 and @peak == 0.0 and @height == 0.0)
      or (1e-5 <= @peak <= @height <= 4e4 and 1e-5 <= @held <= @height))
    and (every force in @forces { force.abs() <= @height })
    and every at in points..points + padding { @forces[at] == 0.0 }
}

pub spec fn Grid.is_bounded(self) -> Bool {
  @best.is_bounded(@points) and @stroke.is_bounded(@points)
}

// Where a grid's forces are kept. A grid only borrows the part that was written for it.
pub data Room { best: List<F64> = [], stroke: List<F64> = [] }

pub inline fn point_count(best_size: SampleCount, stroke_size: SampleCount) -> PointCount {
  max(min_points, max(best_size, stroke_size))
}

pub fn Room.fill(edit self, best: [i16], stroke: [i16]) {
  require 1 <= best.size <= max_samples, 1 <= stroke.size <= max_samples
  claim min(@best.size, @stroke.size) >= point_count(best.size, stroke.size) + padding
  claim @holds(best, stroke)

  // A new stroke is seldom in the cache, so its start is fetched while the best one is stretched.
  for at in 0..min(stroke.size + 31, 512) by 32 { stroke.prefetch(at) }

  points = point_count(best.size, stroke.size)
  stretch(best, points, edit @best)
  stretch(stroke, points, edit @stroke)
}

// The grid of the two curves that the room was just filled with.
pub simd fn Room.grid(self, best: [i16], stroke: [i16]) -> Grid {
  from self
  require 1 <= best.size <= max_samples, 1 <= stroke.size <= max_samples
  require min(@best.size, @stroke.size) >= point_count(best.size, stroke.size) + padding
  proved require @holds(best, stroke)
  claim identical(result, grid_of(best, stroke))
  claim result.points >= best.size and result.points >= stroke.size
  claim result.is_bounded()
  claim if best.any(force => force != 0) { result.best.height > 0.0 }

  points = point_count(best.size, stroke.size)
  proof forces_are_bounded(best, points)
  proof forces_are_bounded(stroke, points)
  Grid {
    points,
    best: Curve(@best[..points + padding], points, best.size == points),
    stroke: Curve(@stroke[..points + padding], points, stroke.size == points),
  }
}

inline fn Curve.new(forces: [F64], points: PointCount, is_whole: Bool) -> Curve {
  require forces.size == points + padding
  claim identical(result, Curve {
    forces,
    height: measure(forces, points).0,
    peak: measure(forces, points).1,
    held: held_pull(forces, points) else measure(forces, points).1,
    rough_total: measure(forces, points).2,
    is_whole,
  })

  claim if are_bounded(forces, points) { result.is_bounded(points) }

  (height, peak, rough_total) = measure(forces, points)
  held = held_pull(forces, points) else peak
  Curve { forces, height, peak, held, rough_total, is_whole }
}

pub spec fn Room.holds(self, best: [i16], stroke: [i16]) -> Bool {
  require 1 <= best.size <= max_samples, 1 <= stroke.size <= max_samples

  points = point_count(best.size, stroke.size)
  min(@best.size, @stroke.size) >= points + padding
    and identical(@best[..points + padding], stretched(best, points))
    and identical(@stroke[..points + padding], stretched(stroke, points))
}

pub spec fn grid_of(best: [i16], stroke: [i16]) -> Grid {
  require 1 <= best.size <= max_samples, 1 <= stroke.size <= max_samples

  points = point_count(best.size, stroke.size)
  Grid { points, best: curve_of(best, points), stroke: curve_of(stroke, points) }
}

pub spec fn curve_of(samples: [i16], points: PointCount) -> Curve {
  opaque

  require 1 <= samples.size <= points
  claim identical(result.forces, stretched(samples, points))

  forces = stretched(samples, points)
  (height, peak, rough_total) = measure(forces, points)
  held = held_pull(forces, points) else peak
  Curve { forces, height, peak, held, rough_total, is_whole: samples.size == points }
}

pub spec fn stretched(samples: [i16], points: PointCount) -> [F64] {
  opaque

  require 1 <= samples.size <= points
  claim result.size == points + padding
  claim every at in 0..points + padding { identical(result[at], force_at(samples, points, at)) }

  range_list(0, points + padding).map(at => force_at(samples, points, at))
}

// A point that's `past` of the grid's intervals beyond a sample has that sample's force, and
// rise * past / intervals more.
pub spec fn force_at(samples: [i16], points: PointCount, point: Int) -> F64 {
  opaque

  require 1 <= samples.size <= points

  intervals = points - 1
  if not (0 <= point < points) { return 0.0 }
  if samples.size == points { return F64(samples[point]) }
  if point == intervals { return F64(samples[samples.size - 1]) }
  position = point * (samples.size - 1)
  (low, high) =
    (sample_at(samples, position / intervals), sample_at(samples, position / intervals + 1))
  Inverse(intervals).along(F64(low), F64(high - low), F64(position % intervals))
}

spec fn sample_at(samples: [i16], at: Int) -> i16 { samples.get(at) else 0 }

const lanes = 16

// Joins the samples with straight lines, and reads the force at evenly spaced points.
simd fn stretch(samples: [i16], points: PointCount, edit room: List<F64>) {
  require 1 <= samples.size <= points
  claim room.size >= points + padding
  claim identical(room[..points + padding], stretched(samples, points))

  make_room(edit room, points + padding, 0.0)
  edit forces = room[..points + padding]
  if samples.size == points {
    for block in 0..points by lanes {
      invariant every point in 0..min(block, points) {
        identical(forces[point], F64(samples[point]))
      }

      at = min(block, points - lanes)  // The last block overlaps the one before.
      var row = [i32(0); lanes]
      for k in 0..lanes { row[k] = samples[at + k] }
      for k in 0..lanes { forces[at + k] = F64(row[k]) }
    }
  } else if samples.size > lanes {
    interpolate(samples, samples.size, points, edit forces)
  } else {
    var longer = [i16(0); lanes + 1]
    longer[..samples.size].copy_from(samples)
    interpolate(longer, samples.size, points, edit forces)
  }

  for k in 0..padding { forces[points + k] = 0.0 }
}

// Returns a curve's height, its peak and its rough total.
inline fn measure(forces: [F64], points: PointCount) -> (F64, F64, F64) {
  require forces.size == points + padding
  claim result.0 == 0.0 or any force in forces { force.abs() == result.0 }
  claim every at in 0..points { not (forces[at].abs() > result.0) }
  claim min(result.0, 1.0) <= result.1 <= result.0

  var heights = [0.0; lanes], peaks = [0.0; lanes], totals = [0.0; lanes]
  for at in 0..points by lanes {
    invariant every k in 0..lanes { is_a_height(heights[k], forces) }
    invariant every k in 0..lanes { 0.0 <= peaks[k] <= heights[k] }
    invariant every point in 0..min(at, points) {
      not (forces[point].abs() > heights[point % lanes])
    }

    for k in 0..lanes {
      (size, pulled) = (forces[at + k].abs(), pull(forces[at + k]))
      heights[k] = if size > heights[k] { size } else { heights[k] }
      peaks[k] = if pulled > peaks[k] { pulled } else { peaks[k] }
      totals[k] += pulled
    }
  }

  (height, peak) = (tallest(heights), tallest(peaks))
  (height, if peak >= 1.0 { peak } else { height }, combine(totals, (a, b) => a + b))
}

// The most that's pulled at both ends of some twentieth of the drive, if that's a unit or more.
inline fn held_pull(forces: [F64], points: PointCount) -> F64? {
  require forces.size == points + padding
  claim if result is some(held) { held >= 1.0 and is_a_height(held, forces) }

  reach = points / 20
  var most = [0.0; lanes]
  for at in 0..points - reach by lanes {
    invariant every k in 0..lanes { is_a_height(most[k], forces) }

    for k in 0..lanes {
      (first, last) = (forces[at + k], forces[at + reach + k])
      both = if first < last { first } else { last }
      most[k] = if both > most[k] { both } else { most[k] }
    }
  }

  held = tallest(most)
  if held >= 1.0 { held } else { none }
}

inline fn tallest(heights: [F64; lanes]) -> F64 {
  proved require every height in heights { height >= 0.0 }
  claim (every height in heights { height <= result })
    and any height in heights { height == result }

  combine(heights, (a, b) => if a > b { a } else { b })
}

// Combines a vector's lanes by halves, so that few steps wait for each other.
pub inline fn combine(row: [F64; lanes], join: fn(F64, F64) -> F64) -> F64 {
  var eight = [0.0; 8], four = [0.0; 4]
  for k in 0..8 { eight[k] = join(row[k], row[k + 8]) }
  for k in 0..4 { four[k] = join(eight[k], eight[k + 4]) }
  join(join(four[0], four[2]), join(four[1], four[3]))
}

// A position among a block of samples, in units of 2^-24, and rounded up as a Fraction is.
type Place = u32 where it < lanes << 24

// These two add up to 1 / intervals with twice a float's precision, which is enough for a product
// to round just as the quotient would.
type Inverse { most: F64, rest: F64 }

inline fn Inverse.new(intervals: Int) -> Inverse {
  most = 1.0 / F64(intervals)
  Inverse { most, rest: (-most).mul_add(F64(intervals), 1.0) * most }
}

// Returns low + rise * past / intervals.
inline fn Inverse.along(self, low: F64, rise: F64, past: F64) -> F64 {
  part = rise * past
  low + part.mul_add(@most, part * @rest)
}

// A block of points lies among one block of samples and the next one.
inline fn interpolate(samples: [i16], size: SampleCount, points: PointCount, edit forces: [F64]) {
  require size < points, size <= samples.size, lanes < samples.size, points <= forces.size
  proved require every at in size..samples.size { samples[at] == 0 }
  claim every point in 0..points {
    identical(forces[point], force_at(samples[..size], points, point))
  }

  intervals = points - 1
  step = fraction(size - 1, intervals)
  inverse = Inverse(intervals)
  spread = Spread(size, step)
  for block in 0..intervals by lanes {
    invariant every point in 0..min(block, intervals) {
      identical(forces[point], force_at(samples[..size], points, point))
    }

    at = min(block, intervals - lanes)  // The last block overlaps the one before.
    located = spread.locate(at, size, points, step, samples.size)
    located.read(
      samples[located.first..located.first + lanes + 1],
      inverse,
      edit forces[at..at + lanes],
    )
    prove every point in at..at + lanes {
      identical(forces[point], force_at(samples[..size], points, point))
    } by {
      k = point - at
      is_force_at(samples, size, points, point, located.first + located.before[k], located.past[k])
    }
  }

  forces[intervals] = F64(samples[size - 1])
}

// How far each lane is from its block's start, in fixed point and in the grid's intervals.
type Spread { places: [Place; lanes], offsets: [Offset; lanes] }

inline fn Spread.new(size: SampleCount, step: Fraction) -> Spread {
  claim result.is_for(size, step)

  var places = [Place(0); lanes], offsets = [Offset(0); lanes]
  for k in 0..lanes { places[k] = Place(u32(k) * u32((step >> 8) + 1)) }
  for k in 0..lanes { offsets[k] = Offset(i32(k) * i32(size - 1)) }
  Spread { places, offsets }
}

// Each point of a block is `past` intervals beyond the sample at first + before.
type Located { first: Int, before: [Lane; lanes], past: [i32; lanes] }
type Lane = i32 where 0 <= it < lanes

inline fn Spread.locate(
  self,
  at: Int,
  size: SampleCount,
  points: PointCount,
  step: Fraction,
  room: Size,
) -> Located {
  require size < points, size <= room, lanes < room, 0 <= at < points - lanes
  proved require @is_for(size, step) and 0 <= step * (points - 1) - ((size - 1) << 32) < points - 1
  claim 0 <= result.first < room - lanes
  claim every k in 0..lanes {
    is_located(at + k, size, points, result.first + result.before[k], result.past[k])
  }

  intervals = points - 1
  first = min((at * step) >> 32, room - 1 - lanes)
  place = Place(((at * step) >> 8) + 1 - (first << 24))
  prove every k in 0..lanes { place + @places[k] < lanes << 24 }

  var before = [Lane(0); lanes], past = [i32(0); lanes]
  for k in 0..lanes { before[k] = Lane(i32((place + @places[k]) >> 24)) }
  offset = i32(at * (size - 1) - first * intervals)
  for k in 0..lanes { past[k] = offset + @offsets[k] - before[k] * i32(intervals) }
  prove every k in 0..lanes { is_located(at + k, size, points, first + before[k], past[k]) } by {
    place_is_exact(size, intervals, step, room, at, k)
  }

  Located { first, before, past }
}

inline fn Located.read(self, window: [i16], inverse: Inverse, edit forces: [F64]) {
  require window.size == lanes + 1, forces.size == lanes
  claim every k in 0..lanes {
    (from, to) = (window[@before[k]], window[@before[k] + 1])
    identical(forces[k], inverse.along(F64(from), F64(to - from), F64(@past[k])))
  }

  var lows = [i32(0); lanes], rises = [i32(0); lanes]
  for k in 0..lanes { lows[k] = window[k] }
  for k in 0..lanes { rises[k] = i32(window[k + 1]) - window[k] }

  var low = [i32(0); lanes], rise = [i32(0); lanes]
  for k in 0..lanes { low[k] = lows[Int(@before[k])] }
  for k in 0..lanes { rise[k] = rises[Int(@before[k])] }

  // The conversions are only done with vectors if each has a loop of its own.
  var wide_low = [0.0; lanes], wide_rise = [0.0; lanes], wide_past = [0.0; lanes]
  for k in 0..lanes { wide_low[k] = F64(low[k]) }
  for k in 0..lanes { wide_rise[k] = F64(rise[k]) }
  for k in 0..lanes { wide_past[k] = F64(@past[k]) }
  for k in 0..lanes {
    forces[k] = inverse.along(wide_low[k], wide_rise[k], wide_past[k])
  }
}

type Offset = i32 where 0 <= it < lanes * max_samples

// A fraction of at most 1, in units of 2^-32. It's rounded up, so that a multiple of it is never
// short of a whole number that it should reach. The excess stays under 2^-17, which is too little
// to reach one that it shouldn't, since the exact multiple is at least 1 / intervals short of that.
type Fraction = Int where 0 <= it <= 1 << 32

fn fraction(count: Int, intervals: Int) -> Fraction {
  require 0 <= count <= intervals, 0 < intervals < max_samples
  claim 0 <= result * intervals - (count << 32) < intervals

  (count << 32).ceil_div(intervals)
}

// Finds the sample that's nearest to a point, by multiplying instead of dividing.
type Spacing { step: Fraction, half: Fraction }

fn Spacing.new(size: SampleCount, points: PointCount) -> Spacing {
  require size <= points
  claim result.fits(size, points)

  intervals = points - 1
  Spacing { step: fraction(size - 1, intervals), half: fraction(intervals / 2, intervals) }
}

inline fn Spacing.position(self, point: Point) -> Int { point * @step + @half }

// How many points a grid has, and how many samples each of its curves had.
pub spec data Sampling { points: PointCount, best_size: SampleCount, stroke_size: SampleCount }
  where best_size <= points and stroke_size <= points

pub spec fn nearest_sample(point: Int, size: SampleCount, points: PointCount) -> Int {
  opaque

  claim 0 <= result < size

  intervals = points - 1
  (point.clamp(0, intervals) * (size - 1) + intervals / 2) / intervals
}

pub spec fn Sampling.pair(self, pair: Pair) -> Pair {
  Pair {
    best: nearest_sample(pair.best, @best_size, @points),
    stroke: nearest_sample(pair.stroke, @stroke_size, @points),
  }
}

// A path over the grid, with each point moved to its nearest sample.
pub spec fn Sampling.path(self, path: [Pair]) -> [Pair] { @pairs(path).deduped() }

pub spec fn Sampling.pairs(self, path: [Pair]) -> [Pair] { path.map(pair => @pair(pair)) }

// The path that pairs each point with the same one of the other curve.
pub spec fn unwarped_path(points: PointCount) -> [Pair] {
  claim result.size == points
  claim every at in 0..points { result[at] == Pair { best: at, stroke: at } }

  range_list(0, points).map(at => Pair { best: at, stroke: at })
}

// Turns a path over the grid's points into one over the curves' own samples.
pub simd fn sample_path(
  path: Path,
  points: PointCount,
  best_size: SampleCount,
  stroke_size: SampleCount,
) -> List<Pair> {
  require best_size <= points, stroke_size <= points
  proved require path.spans(points)
  spec sampling = Sampling { points, best_size, stroke_size }
  claim result == sampling.path(pairs_in(path.runs))
  claim covers(result, best_size, stroke_size)

  (best, stroke) = (Spacing(best_size, points), Spacing(stroke_size, points))
  steps = Steps(best, stroke)
  var pairs = List.filled(path.pairs + longest_run, Pair { best: 0, stroke: 0 })
  var count = 0, last_best = -1, last_stroke = -1
  for at, run in reverse path.runs {
    invariant 0 <= count <= path.runs[at..].sum(done => done.size)
    invariant if count == 0 {
      last_best == -1
    } else {
      pairs[count - 1] == Pair { best: last_best, stroke: last_stroke }
    }

    invariant sampling.stands_for(pairs[..count], pairs_in(path.runs[at..]))

    spec earlier = pairs[..count]
    prove path.runs[at..].sum(done => done.size)
      == run.size + path.runs[at + 1..].sum(done => done.size)
      <= path.pairs
    (best_from, stroke_from) = (best.position(run.best), stroke.position(run.stroke))
    proof run_is_nearest(sampling, run, best, stroke)

    // A step of the shorter curve alone may not reach another of its samples.
    count -= Int(((best_from >> 32) == last_best) & ((stroke_from >> 32) == last_stroke))
    steps.write(best_from, stroke_from, edit pairs[count..count + longest_run])
    prove every k in 0..run.size { pairs[count + k] == sampling.pair(run.pairs()[k]) }
    prove pairs[..count + run.size] == earlier[..count] + sampling.pairs(run.pairs())
    proof one_more_run(sampling, earlier, count, path.runs[at..])
    count += run.size
    last_best = (best_from + (run.size - 1) * best.step) >> 32
    last_stroke = (stroke_from + (run.size - 1) * stroke.step) >> 32
  }

  pairs.truncate(count)
  proof samples_are_covered(sampling, pairs_in(path.runs))
  proof if sampling.is_fine() { nothing_to_drop(pairs) }
  if max(best_size, stroke_size) < points { drop_repeats(edit pairs) }
  pairs
}

// What `sample_path` gives for the unwarped path.
pub simd fn unwarped_sample_path(
  points: PointCount,
  best_size: SampleCount,
  stroke_size: SampleCount,
) -> List<Pair> {
  require best_size <= points, stroke_size <= points
  spec sampling = Sampling { points, best_size, stroke_size }
  claim result == sampling.path(unwarped_path(points))
  claim covers(result, best_size, stroke_size)

  (best, stroke) = (Spacing(best_size, points), Spacing(stroke_size, points))
  steps = Steps(best, stroke)
  var pairs = List.filled(points.round_up(longest_run), Pair { best: 0, stroke: 0 })
  for from in 0..points by longest_run {
    invariant every at in 0..min(from, points) {
      pairs[at] == sampling.pair(Pair { best: at, stroke: at })
    }

    steps.write(best.position(from), stroke.position(from), edit pairs[from..from + longest_run])
    prove every at in from..min(from + longest_run, points) {
      pairs[at] == sampling.pair(Pair { best: at, stroke: at })
    } by {
      is_nearest(best, best_size, points, at)
    }
  }

  pairs.truncate(points)
  prove pairs == sampling.pairs(unwarped_path(points))
  proof samples_are_covered(sampling, unwarped_path(points))
  proof if sampling.is_fine() {
    prove every at in 1..points { pairs[at - 1] != pairs[at] }
    nothing_to_drop(pairs)
  }

  if max(best_size, stroke_size) < points { drop_repeats(edit pairs) }
  pairs
}

// How far the best's position and the stroke's move in each step of a run, in turns, as in a Pair.
type Steps { moves: [Move; 2 * longest_run] }
type Move = Int where 0 <= it <= longest_run << 32

inline fn Steps.new(best: Spacing, stroke: Spacing) -> Steps {
  claim every k in 0..longest_run {
    result.moves[2 * k] == k * best.step and result.moves[2 * k + 1] == k * stroke.step
  }

  var moves = [Move(0); 2 * longest_run]
  for k in 0..2 * longest_run {
    moves[k] = k / 2 * if k % 2 == 0 { best.step } else { stroke.step }
  }

  Steps { moves }
}

inline fn Steps.write(self, best_from: Int, stroke_from: Int, edit pairs: [Pair]) {
  require pairs.size == longest_run, 0 <= best_from < 1 << 47, 0 <= stroke_from < 1 << 47
  claim every k in 0..longest_run {
    pairs[k] == Pair {
      best: (best_from + @moves[2 * k]) >> 32,
      stroke: (stroke_from + @moves[2 * k + 1]) >> 32,
    }
  }

  var samples = [0; 2 * longest_run]
  for k in 0..2 * longest_run {
    samples[k] = (@moves[k] + if k % 2 == 0 { best_from } else { stroke_from }) >> 32
  }

  for k in 0..longest_run {
    pairs[k] = Pair { best: samples[2 * k], stroke: samples[2 * k + 1] }
  }
}

// If both curves are coarser than the grid, pairs repeat inside a run.
fn drop_repeats(edit pairs: List<Pair>) {
  pairs.dedup()
  pairs.shrink_to_fit()
}
