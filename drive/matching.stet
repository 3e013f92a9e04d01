// Decides which points of two strokes are the same moment of the drive, and so how much of their
// difference is timing and how much is force. The curves are on the same grid.
import masks
import ../dtw/alignment { Pair, covers, max_samples }
import ../dtw/band { Band, Level, Penalty, margin, max_level }
import ../dtw/runs
import ../dtw/scratch { make_room }
import ../dtw/warp { Warp }
import ../dtw/warping
import ./bound
import ./grid { Curve, Grid, PointCount, Room, Sampling, padding, unwarped_path }
import ./strength { Totals }
import ./zones { Zone, zone_count }

part matching_model, proofs/itself

// What the taller curve's peak is scaled to before it's aligned.
const shape_peak = F64(max_level)

// How far apart two strokes can be and still agree, in percent of the best's peak. A single point
// has more of a sensor's noise than a zone's mean does.
const point_noise = 3.0
const zone_noise = 2.0

const lanes = 16

pub type Percent = Int where 0 <= it <= 100

// `distance` is the path's cost for each point, in percent of the best's peak, once the stroke has
// been scaled to the best's strength. `path` is in the samples of the two strokes.
pub data Matching { path: List<Pair>, distance: F64, zones: [Zone; zone_count] }

// The lists that matching needs along the way. A session keeps them, to save making and clearing
// them for each stroke. No answer depends on what an earlier stroke left in them, as long as
// they're only used with one best stroke.
pub data Workspace {
  forces: Room = Room {},
  best_totals: Totals = Totals {},
  best_levels: List<Level> = [],
  stroke_levels: List<Level> = [],
  band: Band = Band {},
  keys: List<i16> = [],
  excess: List<F64> = [],
}

// warp_penalty is in percent of the best's peak.
pub fn Workspace.find(
  edit self,
  best: [i16],
  stroke: [i16],
  peak: i16,
  warp_penalty: Percent,
) -> Matching {
  require 1 <= best.size <= max_samples, 1 <= stroke.size <= max_samples
  proved require peak > 0 and best.has(peak) and @best_totals.are_for(best)
  claim @best_totals.are_for(best)
  claim covers(result.path, best.size, stroke.size)
  claim is_matching_of(result, best, stroke, peak, warp_penalty)
  claim if stroke == best {
    every zone in result.zones { zone.force == 0.0 and zone.drift == 0.0 }
  }

  claim if is_force(grid.grid_of(best, stroke), F64(peak), warp_penalty) {
    every zone in result.zones { zone.drift == 0.0 }
  }

  @forces.fill(best, stroke)
  curves = @forces.grid(best, stroke)
  (points, best_peak) = (curves.points, F64(peak))
  spec sampling = Sampling { points, best_size: best.size, stroke_size: stroke.size }
  proof unfold grid.grid_of(best, stroke)
  overall = strength.overall(curves, edit @best_totals, proof_only(best))
  proof if stroke == best {
    prove identical(curves.best, curves.stroke) and curves.stroke.height / curves.best.height == 1.0
    prove identical(overall, 1.0)
    no_zone_differs(curves, best_peak)
  }

  // On a slope, harder and earlier can be the very same curve. This calls it force if the stroke
  // agrees with the best over most of the drive, and differs in just one direction in the rest. A
  // caller who makes warping free has asked for it to be called timing.
  var unwarped: [Zone; zone_count]? = none
  if warp_penalty > 0 and 2 * points_apart(curves, point_noise * best_peak) < points {
    measured = zones.measure_unwarped(curves, best_peak)
    if is_only_harder_or_softer(measured) {
      distance = even_distance(curves, overall, best_peak, edit @keys)
      return Matching {
        path: grid.unwarped_sample_path(points, best.size, stroke.size),
        distance,
        zones: measured,
      }
    }

    unwarped = measured
  }

  prove not is_force(curves, best_peak, warp_penalty)
  scales = Scales(curves.best.height, curves.stroke.height, overall, warp_penalty)
  scale_into(edit @best_levels, curves.best, points, scales.best)
  scale_into(edit @stroke_levels, curves.stroke, points, scales.stroke)
  spec model = warp_of(curves, scales)
  prove band.inner_warp(@best_levels, @stroke_levels, points, scales.penalty) == model
  cost = warping.align_levels(@best_levels, @stroke_levels, points, scales.penalty, edit @band)
  warped_distance = scales.distance(cost, points)

  // The warped path is only used if it fits better. That's often clear without finding the median.
  end = margin + points.round_up(bound.lanes)
  prove @best_levels[margin..end] == levels_of(curves.best, scales.best, end - margin)
  prove @stroke_levels[margin..end] == levels_of(curves.stroke, scales.stroke, end - margin)
  if cost >= bound.least_unwarped_cost(@best_levels[margin..end], @stroke_levels[margin..end]) {
    distance = even_distance(curves, overall, best_peak, edit @keys)
    if distance <= warped_distance {
      measured = unwarped else zones.measure_unwarped(curves, best_peak)
      return Matching {
        path: grid.unwarped_sample_path(points, best.size, stroke.size),
        distance,
        zones: measured,
      }
    }
  }

  proof runs.runs_are_the_cheapest_path(model, points - 1, points - 1)
  proof if stroke == best {
    prove identical(scales.best, scales.stroke)
    itself_is_not_warped(model, points - 1)
    prove model.path(u16(points - 1), u16(points - 1)) == unwarped_path(points)
  }

  measured = zones.measure(curves, @band.path, best_peak, edit @excess)
  Matching {
    path: grid.sample_path(@band.path, points, best.size, stroke.size),
    distance: warped_distance,
    zones: measured,
  }
}

// Aligning the forces themselves would match a strong stroke's slopes with the best one's at equal
// force, and report its strength as bad timing. So the curves are scaled to one strength. `height`
// is what the best's becomes.
type Scales { best: F64, stroke: F64, height: F64, penalty: Penalty }

inline fn Scales.new(
  best_height: F64,
  stroke_height: F64,
  overall: F64,
  warp_penalty: Percent,
) -> Scales {
  claim if overall == 1.0 { identical(result.best, result.stroke) }

  height = shape_peak / max(1.0, stroke_height / best_height / overall)
  best = height / best_height
  penalty = (F64(warp_penalty) * height / 100.0).round().to_int(0, max_level)
    else panic("forces are finite")
  prove if overall == 1.0 { identical(overall, 1.0) and identical(best / 1.0, best) }
  Scales { best, stroke: best / overall, height, penalty: Penalty(u16(penalty)) }
}

inline fn Scales.distance(self, cost: Int, points: PointCount) -> F64 {
  100.0 * F64(cost) / (F64(points) * @height)
}

// A peak that has moved is softer on one side and harder on the other.
fn is_only_harder_or_softer(measured: [Zone; zone_count]) -> Bool {
  claim result
    == (measured.any(zone => zone.force > zone_noise)
      != measured.any(zone => zone.force < -zone_noise))

  var is_harder = false, is_softer = false
  for zone in measured {
    is_harder |= zone.force > zone_noise
    is_softer |= zone.force < -zone_noise
  }

  is_harder != is_softer
}

// Counts the points where 100 times the difference in force is over a limit. The padding isn't.
simd fn points_apart(curves: Grid, limit: F64) -> Size {
  proved require curves.is_bounded() and limit >= 0.0
  claim result == count_apart(curves, limit, curves.points) and result <= curves.points

  (best, stroke) = (curves.best.forces, curves.stroke.forces)
  var count = 0
  for block in 0..curves.points.ceil_div(lanes) {
    invariant count == count_apart(curves, limit, lanes * block)

    at = lanes * block
    apart = masks.bitmask_x16(k => 100.0 * (stroke[at + k] - best[at + k]).abs() > limit)
    prove every k in 0..lanes + 1 {
      count_apart(curves, limit, at + k) + (u64(apart) >> k).count_ones()
        == count + u64(apart).count_ones()
    } by {
      if k > 0 { strength.one_more_bit(apart, k - 1) }
    }

    prove u64(apart).count_ones() == apart.count_ones()
      and (u64(apart) >> lanes).count_ones() == 0 by bits
    count += apart.count_ones()
  }

  prove every end in curves.points..curves.points + padding {
    count_apart(curves, limit, end) == count_apart(curves, limit, curves.points)
  }

  count
}

// The distance with no warping, at whichever of two strengths fits better.
fn even_distance(curves: Grid, overall: F64, best_peak: F64, edit keys: List<i16>) -> F64 {
  proved require curves.is_bounded() and 1.0 <= best_peak <= 4e4
  claim identical(result, even_distance_of(curves, overall, best_peak))

  median = strength.median_ratio(curves, best_peak, overall, edit keys) else overall
  closer_distance(curves, overall, median)
}

simd fn closer_distance(curves: Grid, overall: F64, median: F64) -> F64 {
  (best, stroke) = (curves.best.forces, curves.stroke.forces)

  // Each sum has to be added up in order, so the two share a vector.
  var totals = [0.0; 2]
  for at in 0..curves.points by 4 {
    var from_overall = [0.0; 4], from_median = [0.0; 4]
    for k in 0..4 {
      from_overall[k] = (stroke[at + k] - overall * best[at + k]).abs()
      from_median[k] = (stroke[at + k] - median * best[at + k]).abs()
    }

    var first = [0.0; 4], second = [0.0; 4]
    for k in 0..4 {
      first[k] = if k % 2 == 0 { from_overall[k] } else { from_median[k - 1] }
    }

    for k in 0..4 {
      second[k] = if k % 2 == 0 { from_overall[k + 1] } else { from_median[k] }
    }

    for k in 0..2 {
      totals[k] = totals[k] + first[k] + second[k] + first[k + 2] + second[k + 2]
    }
  }

  min(
    100.0 * totals[0] / (F64(curves.points) * overall * curves.best.height),
    100.0 * totals[1] / (F64(curves.points) * median * curves.best.height),
  )
}

// Multiplies each force by the scale, and rounds a half away from zero.
simd fn scale_into(edit levels: List<Level>, curve: Curve, points: PointCount, scale: F64) {
  require curve.forces.size >= points + padding

  // This checks every force at once, so the conversion below has nothing to clamp.
  require scale >= 0.0, curve.height * scale < shape_peak + 0.5
  claim levels.size >= points + 2 * margin
  claim every at in 0..points.round_up(padding) {
    levels[margin + at] == level_of(curve.forces[at], scale)
  }

  make_room(edit levels, points + 2 * margin, 0)
  for block in 0..points.ceil_div(padding) {
    invariant every point in margin..margin + padding * block {
      levels[point] == level_of(curve.forces[point - margin], scale)
    }

    // Counting whole halves first leaves the rounding to narrow lanes.
    at = padding * block
    var halves = [Halves(0); padding]
    for k in 0..padding {
      doubled = curve.forces[at + k] * (2.0 * scale)
      halves[k] = Halves(doubled.to_int_clamped(-2 * max_level, 2 * max_level))
    }

    for k in 0..padding {
      levels[margin + at + k] = (halves[k] + 1 + (halves[k] >> 15)) >> 1
    }

    prove every point in margin + at..margin + at + padding {
      levels[point] == level_of(curve.forces[point - margin], scale)
    } by {
      unfold level_of(curve.forces[point - margin], scale)
    }
  }
}

type Halves = i16 where -2 * max_level <= it <= 2 * max_level
