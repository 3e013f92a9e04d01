// Why stretching finds the right samples for each point.
part of stretching

spec fn Spread.is_for(self, size: SampleCount, step: Fraction) -> Bool {
  every k in 0..lanes {
    @places[k] == k * ((step >> 8) + 1) and @offsets[k] == k * (size - 1)
  }
}

spec fn is_located(
  point: Int,
  size: SampleCount,
  points: PointCount,
  sample: Int,
  past: Int,
) -> Bool {
  opaque

  sample == point * (size - 1) / (points - 1) and past == point * (size - 1) - sample * (points - 1)
}

proof fn is_force_at(
  samples: [i16],
  size: SampleCount,
  points: PointCount,
  point: Int,
  sample: Int,
  past: i32,
) {
  require size < points,
    size <= samples.size,
    0 <= point < points - 1,
    0 <= sample < samples.size - 1
  require every at in size..samples.size { samples[at] == 0 }
  require is_located(point, size, points, sample, past)
  claim identical(
    force_at(samples[..size], points, point),
    Inverse(points - 1)
      .along(F64(samples[sample]), F64(samples[sample + 1] - samples[sample]), F64(past)),
  )
}

// The fixed-point place of lane k of the block at a point rounds down to the right sample.
proof fn place_is_exact(
  size: SampleCount,
  intervals: Int,
  step: Fraction,
  room: Int,
  at: Int,
  k: Int,
) {
  spec first = min((at * step) >> 32, room - 1 - lanes)
  spec sample = (at + k) * (size - 1) / intervals

  require size <= intervals < max_samples, size <= room, lanes < room
  require 0 <= step * intervals - ((size - 1) << 32) < intervals
  require 0 <= at <= intervals - lanes, 0 <= k < lanes

  claim (((at * step) >> 8) + 1 - (first << 24) + k * ((step >> 8) + 1)) >> 24 == sample - first
  claim 0 <= sample - first < lanes

  rounds_down(size, intervals, step, at + k)
}

// A multiple of the step stays well short of the next sample.
proof fn rounds_down(size: SampleCount, intervals: Int, step: Fraction, point: Int) {
  spec sample = point * (size - 1) / intervals

  require 0 <= point < intervals < max_samples
  require 0 <= step * intervals - ((size - 1) << 32) < intervals

  claim sample << 32 <= point * step < ((sample + 1) << 32) - 8192
}

pub spec fn are_bounded(forces: [F64], points: PointCount) -> Bool {
  forces.size == points + padding
    and (every force in forces { force.abs() <= 4e4 })
    and (every at in points..points + padding { forces[at] == 0.0 })
    and ((every force in forces { force == 0.0 })
      or any at in 0..points { forces[at].abs() >= 1e-5 })
}

// A stretched force is on the straight line between its two samples, but for rounding.
proof fn is_on_the_line(low: i16, high: i16, past: Int, intervals: Int) {
  spec force = Inverse(intervals).along(F64(low), F64(high - low), F64(past))

  require min_points - 1 <= intervals < max_samples, 0 <= past < intervals

  claim (force - (F64(low) + F64(high - low) * F64(past) / F64(intervals))).abs() <= 1e-9
  claim force.abs() <= 4e4
  claim if low == 0 and (high == 0 or past == 0) { force == 0.0 }
  claim if (low == 0 and high != 0 and past > 0) or (low != 0 and past == 0) { force.abs() >= 1e-5 }

  (rise, count) = (F64(high - low), F64(intervals))
  if past == 0 {
    prove force == F64(low)
    prove low == 0 or F64(low).abs() >= 1.0
  } else if low == 0 and high > 0 {
    prove rise >= 1.0 and F64(past) >= 1.0 and rise * F64(past) >= 1.0
    prove rise * F64(past) / count >= 5e-5
  } else if low == 0 and high < 0 {
    prove rise <= -1.0 and F64(past) >= 1.0 and rise * F64(past) <= -1.0
    prove rise * F64(past) / count <= -5e-5
  }
}

proof fn force_is_bounded(samples: [i16], points: PointCount, point: Int) {
  require 1 <= samples.size <= points
  claim force_at(samples, points, point).abs() <= 4e4
  claim if point >= points or every sample in samples { sample == 0 } {
    force_at(samples, points, point) == 0.0
  }

  (position, intervals) = (point * (samples.size - 1), points - 1)
  if 0 <= point < intervals {
    is_on_the_line(
      sample_at(samples, position / intervals),
      sample_at(samples, position / intervals + 1),
      position % intervals,
      intervals,
    )
  }
}

// The first point that's past the last of the leading zeros has some force.
proof fn force_is_not_lost(samples: [i16], points: PointCount, first: Int) {
  require 1 <= samples.size <= points, 0 <= first < samples.size, samples[first] != 0
  require first == 0 or samples[first - 1] == 0
  claim any at in 0..points { stretched(samples, points)[at].abs() >= 1e-5 }

  (gaps, intervals) = (samples.size - 1, points - 1)
  point = if first == 0 or gaps == intervals { first } else { (first - 1) * intervals / gaps + 1 }
  position = point * gaps
  if first > 0 and gaps < intervals {
    scaling_keeps_order(first, gaps, intervals)
    scaling_keeps_order(intervals, point, gaps)
    prove position / intervals == first - 1 and position % intervals > 0
    is_on_the_line(0, samples[first], position % intervals, intervals)
  } else if gaps < intervals {
    is_on_the_line(samples[0], sample_at(samples, 1), 0, intervals)
  }

  prove 0 <= point < points and stretched(samples, points)[point].abs() >= 1e-5
}

pub proof fn forces_are_bounded(samples: [i16], points: PointCount) {
  spec forces = stretched(samples, points)

  require 1 <= samples.size <= points

  claim are_bounded(forces, points)
  claim if samples.any(sample => sample != 0) {
    any at in 0..points { forces[at].abs() >= 1e-5 }
  }

  prove every at in 0..points + padding {
    forces[at].abs() <= 4e4
      and if at >= points or every sample in samples { sample == 0 } { forces[at] == 0.0 }
  } by {
    force_is_bounded(samples, points, at)
  }

  if samples.find_where(sample => sample != 0) is some(first) {
    force_is_not_lost(samples, points, first)
  }
}
