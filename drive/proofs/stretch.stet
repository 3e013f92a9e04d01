// Why stretching finds the right samples for each point.
part of grid

spec fn Spread.is_for(self, size: SampleCount, step: Fraction) -> Bool {
  every k in 0..lanes {
    @places[k] == k * ((step >> 8) + 1) and @offsets[k] == k * (size - 1)
  }
}

spec fn is_located(
  point: Int,
  size: SampleCount,
  points: PointCount,
  sample: Int,
  past: Int,
) -> Bool {
  opaque

  sample == point * (size - 1) / (points - 1) and past == point * (size - 1) - sample * (points - 1)
}

proof fn is_force_at(
  samples: [i16],
  size: SampleCount,
  points: PointCount,
  point: Int,
  sample: Int,
  past: i32,
) {
  require size < points,
    size <= samples.size,
    0 <= point < points - 1,
    0 <= sample < samples.size - 1
  require every at in size..samples.size { samples[at] == 0 }
  require is_located(point, size, points, sample, past)
  claim identical(
    force_at(samples[..size], points, point),
    Inverse(points - 1)
      .along(F64(samples[sample]), F64(samples[sample + 1] - samples[sample]), F64(past)),
  )

  unfold is_located(point, size, points, sample, past)
  unfold force_at(samples[..size], points, point)
}

// The fixed-point place of lane k of the block at a point rounds down to the right sample.
proof fn place_is_exact(
  size: SampleCount,
  intervals: Int,
  step: Fraction,
  room: Int,
  at: Int,
  k: Int,
) {
  spec first = min((at * step) >> 32, room - 1 - lanes)
  spec sample = (at + k) * (size - 1) / intervals

  require size <= intervals < max_samples, size <= room, lanes < room
  require 0 <= step * intervals - ((size - 1) << 32) < intervals
  require 0 <= at <= intervals - lanes, 0 <= k < lanes

  claim (((at * step) >> 8) + 1 - (first << 24) + k * ((step >> 8) + 1)) >> 24 == sample - first
  claim 0 <= sample - first < lanes

  rounds_down(size, intervals, step, at)
  rounds_down(size, intervals, step, at + k)
  prove step < 1 << 32
  scaling_keeps_order(step, 1 << 32, k)
  prove k * step <= (k * ((step >> 8) + 1)) << 8 <= k * step + 256 * k by { cases k }
  scaling_keeps_order(at + k, intervals, size - 1)
  scaling_keeps_order(sample, size - 1, intervals)
  prove sample < max(size - 1, 1)
}

// A multiple of the step stays well short of the next sample.
proof fn rounds_down(size: SampleCount, intervals: Int, step: Fraction, point: Int) {
  spec sample = point * (size - 1) / intervals

  require 0 <= point < intervals < max_samples
  require 0 <= step * intervals - ((size - 1) << 32) < intervals

  claim sample << 32 <= point * step < ((sample + 1) << 32) - 8192

  exact = point * (size - 1)
  excess = step * intervals - ((size - 1) << 32)
  scaling_keeps_order(excess, max_samples, point)
  scaling_keeps_order(0, excess, point)
  prove 0 <= point * step * intervals - (exact << 32) < 1 << 28
  prove sample * intervals <= exact < sample * intervals + intervals
  scaling_keeps_order(point * step, sample << 32, intervals)
  scaling_keeps_order(((sample + 1) << 32) - 8192, point * step, intervals)
}
