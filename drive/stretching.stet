// Stretches a curve to a grid's points, by joining its samples with straight lines.
import ../dtw/alignment { SampleCount, max_samples }
import ../dtw/scratch { make_room }
import ./grid { PointCount, min_points, padding }

part proofs/stretch

pub spec fn stretched(samples: [i16], points: PointCount) -> [F64] {
  opaque

  require 1 <= samples.size <= points
  claim result.size == points + padding
  claim every at in 0..points + padding { identical(result[at], force_at(samples, points, at)) }

  range_list(0, points + padding).map(at => force_at(samples, points, at))
}

// A point that's `past` of the grid's intervals beyond a sample has that sample's force, and
// rise * past / intervals more.
pub spec fn force_at(samples: [i16], points: PointCount, point: Int) -> F64 {
  opaque

  require 1 <= samples.size <= points

  intervals = points - 1
  if not (0 <= point < points) { return 0.0 }
  if samples.size == points { return F64(samples[point]) }
  if point == intervals { return F64(samples[samples.size - 1]) }
  position = point * (samples.size - 1)
  (low, high) =
    (sample_at(samples, position / intervals), sample_at(samples, position / intervals + 1))
  Inverse(intervals).along(F64(low), F64(high - low), F64(position % intervals))
}

spec fn sample_at(samples: [i16], at: Int) -> i16 { samples.get(at) else 0 }

const lanes = 16

// Joins the samples with straight lines, and reads the force at evenly spaced points.
pub simd fn stretch(samples: [i16], points: PointCount, edit room: List<F64>) {
  require 1 <= samples.size <= points
  claim room.size >= points + padding
  claim identical(room[..points + padding], stretched(samples, points))

  make_room(edit room, points + padding, 0.0)
  edit forces = room[..points + padding]
  if samples.size == points {
    for block in 0..points by lanes {
      invariant every point in 0..min(block, points) {
        identical(forces[point], F64(samples[point]))
      }

      at = min(block, points - lanes)  // The last block overlaps the one before.
      var row = [i32(0); lanes]
      for k in 0..lanes { row[k] = samples[at + k] }
      for k in 0..lanes { forces[at + k] = F64(row[k]) }
    }
  } else if samples.size > lanes {
    interpolate(samples, samples.size, points, edit forces)
  } else {
    var longer = [i16(0); lanes + 1]
    longer[..samples.size].copy_from(samples)
    interpolate(longer, samples.size, points, edit forces)
  }

  for k in 0..padding { forces[points + k] = 0.0 }
}

// A position among a block of samples, in units of 2^-24, and rounded up as a Fraction is.
type Place = u32 where it < lanes << 24

// These two add up to 1 / intervals with twice a float's precision, which is enough for a product
// to round just as the quotient would.
type Inverse { most: F64, rest: F64 }

inline fn Inverse.new(intervals: Int) -> Inverse {
  most = 1.0 / F64(intervals)
  Inverse { most, rest: (-most).mul_add(F64(intervals), 1.0) * most }
}

// Returns low + rise * past / intervals.
inline fn Inverse.along(self, low: F64, rise: F64, past: F64) -> F64 {
  part = rise * past
  low + part.mul_add(@most, part * @rest)
}

// A block of points lies among one block of samples and the next one.
inline fn interpolate(samples: [i16], size: SampleCount, points: PointCount, edit forces: [F64]) {
  require size < points, size <= samples.size, lanes < samples.size, points <= forces.size
  proved require every at in size..samples.size { samples[at] == 0 }
  claim every point in 0..points {
    identical(forces[point], force_at(samples[..size], points, point))
  }

  intervals = points - 1
  step = fraction(size - 1, intervals)
  inverse = Inverse(intervals)
  spread = Spread(size, step)
  for block in 0..intervals by lanes {
    invariant every point in 0..min(block, intervals) {
      identical(forces[point], force_at(samples[..size], points, point))
    }

    at = min(block, intervals - lanes)  // The last block overlaps the one before.
    located = spread.locate(at, size, points, step, samples.size)
    located.read(
      samples[located.first..located.first + lanes + 1],
      inverse,
      edit forces[at..at + lanes],
    )
    prove every point in at..at + lanes {
      identical(forces[point], force_at(samples[..size], points, point))
    } by {
      k = point - at
      is_force_at(samples, size, points, point, located.first + located.before[k], located.past[k])
    }
  }

  forces[intervals] = F64(samples[size - 1])
}

// How far each lane is from its block's start, in fixed point and in the grid's intervals.
type Spread { places: [Place; lanes], offsets: [Offset; lanes] }

inline fn Spread.new(size: SampleCount, step: Fraction) -> Spread {
  claim result.is_for(size, step)

  var places = [Place(0); lanes], offsets = [Offset(0); lanes]
  for k in 0..lanes { places[k] = Place(u32(k) * u32((step >> 8) + 1)) }
  for k in 0..lanes { offsets[k] = Offset(i32(k) * i32(size - 1)) }
  Spread { places, offsets }
}

// Each point of a block is `past` intervals beyond the sample at first + before.
type Located { first: Int, before: [Lane; lanes], past: [i32; lanes] }
type Lane = i32 where 0 <= it < lanes

inline fn Spread.locate(
  self,
  at: Int,
  size: SampleCount,
  points: PointCount,
  step: Fraction,
  room: Size,
) -> Located {
  require size < points, size <= room, lanes < room, 0 <= at < points - lanes
  proved require @is_for(size, step) and 0 <= step * (points - 1) - ((size - 1) << 32) < points - 1
  claim 0 <= result.first < room - lanes
  claim every k in 0..lanes {
    is_located(at + k, size, points, result.first + result.before[k], result.past[k])
  }

  intervals = points - 1
  first = min((at * step) >> 32, room - 1 - lanes)
  place = Place(((at * step) >> 8) + 1 - (first << 24))
  prove every k in 0..lanes { place + @places[k] < lanes << 24 }

  var before = [Lane(0); lanes], past = [i32(0); lanes]
  for k in 0..lanes { before[k] = Lane(i32((place + @places[k]) >> 24)) }
  offset = i32(at * (size - 1) - first * intervals)
  for k in 0..lanes { past[k] = offset + @offsets[k] - before[k] * i32(intervals) }
  prove every k in 0..lanes { is_located(at + k, size, points, first + before[k], past[k]) } by {
    place_is_exact(size, intervals, step, room, at, k)
  }

  Located { first, before, past }
}

inline fn Located.read(self, window: [i16], inverse: Inverse, edit forces: [F64]) {
  require window.size == lanes + 1, forces.size == lanes
  claim every k in 0..lanes {
    (from, to) = (window[@before[k]], window[@before[k] + 1])
    identical(forces[k], inverse.along(F64(from), F64(to - from), F64(@past[k])))
  }

  var lows = [i32(0); lanes], rises = [i32(0); lanes]
  for k in 0..lanes { lows[k] = window[k] }
  for k in 0..lanes { rises[k] = i32(window[k + 1]) - window[k] }

  var low = [i32(0); lanes], rise = [i32(0); lanes]
  for k in 0..lanes { low[k] = lows[Int(@before[k])] }
  for k in 0..lanes { rise[k] = rises[Int(@before[k])] }

  // The conversions are only done with vectors if each has a loop of its own.
  var wide_low = [0.0; lanes], wide_rise = [0.0; lanes], wide_past = [0.0; lanes]
  for k in 0..lanes { wide_low[k] = F64(low[k]) }
  for k in 0..lanes { wide_rise[k] = F64(rise[k]) }
  for k in 0..lanes { wide_past[k] = F64(@past[k]) }
  for k in 0..lanes {
    forces[k] = inverse.along(wide_low[k], wide_rise[k], wide_past[k])
  }
}

type Offset = i32 where 0 <= it < lanes * max_samples

// A fraction of at most 1, in units of 2^-32. It's rounded up, so that a multiple of it is never
// short of a whole number that it should reach. The excess stays under 2^-17, which is too little
// to reach one that it shouldn't, since the exact multiple is at least 1 / intervals short of that.
pub type Fraction = Int where 0 <= it <= 1 << 32

pub fn fraction(count: Int, intervals: Int) -> Fraction {
  require 0 <= count <= intervals, 0 < intervals < max_samples
  claim 0 <= result * intervals - (count << 32) < intervals

  (count << 32).ceil_div(intervals)
}
