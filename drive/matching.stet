// Decides which points of two strokes are the same moment of the drive, and so how much of their
// difference is timing and how much is force. The curves are on the same grid.
import masks
import ../dtw/alignment { Pair, covers, max_samples }
import ../dtw/band { Band, Level, Penalty, margin, max_level }
import ../dtw/scratch { make_room }
import ../dtw/warping
import ./bound
import ./grid { Curve, Grid, PointCount, Room, padding }
import ./strength { Totals }
import ./zones { Zone, zone_count }

// What the taller curve's peak is scaled to before it's aligned.
const shape_peak = F64(max_level)

// How far apart two strokes can be and still agree, in percent of the best's peak. A single point
// has more of a sensor's noise than a zone's mean does.
const point_noise = 3.0
const zone_noise = 2.0

const lanes = 16

// `distance` is the path's cost for each point, in percent of the best's peak, once the stroke has
// been scaled to the best's strength. `path` is in the samples of the two strokes.
pub data Matching { path: List<Pair>, distance: F64, zones: [Zone; zone_count] }

// The lists that matching needs along the way. A session keeps them, to save making and clearing
// them for each stroke. No answer depends on what an earlier stroke left in them, as long as
// they're only used with one best stroke.
pub data Workspace {
  forces: Room = Room {},
  best_totals: Totals = Totals {},
  best_levels: List<Level> = [],
  stroke_levels: List<Level> = [],
  band: Band = Band {},
  keys: List<i16> = [],
  excess: List<F64> = [],
}

// warp_penalty is in percent of the best's peak.
pub fn Workspace.find(
  edit self,
  best: [i16],
  stroke: [i16],
  best_peak: F64,
  warp_penalty: Int,
) -> Matching {
  require 1 <= best.size <= max_samples, 1 <= stroke.size <= max_samples
  proved require 1.0 <= best_peak <= 4e4
  proved require @best_totals.are_for(best)
  claim @best_totals.are_for(best)
  claim covers(result.path, best.size, stroke.size)

  @forces.fill(best, stroke)
  curves = @forces.grid(best, stroke)
  points = curves.points
  proof unfold grid.grid_of(best, stroke)
  overall = strength.overall(curves, edit @best_totals, proof_only(best))

  // On a slope, harder and earlier can be the very same curve. This calls it force if the stroke
  // agrees with the best over most of the drive, and differs in just one direction in the rest. A
  // caller who makes warping free has asked for it to be called timing.
  var unwarped: [Zone; zone_count]? = none
  if warp_penalty > 0 and 2 * points_apart(curves, point_noise * best_peak) < points {
    measured = zones.measure_unwarped(curves, best_peak)
    if is_only_harder_or_softer(measured) {
      distance = even_distance(curves, overall, best_peak, edit @keys)
      return Matching {
        path: grid.unwarped_sample_path(points, best.size, stroke.size),
        distance,
        zones: measured,
      }
    }

    unwarped = measured
  }

  // Aligning the forces themselves would match a strong stroke's slopes with the best one's at
  // equal force, and report its strength as bad timing. So the curves are scaled to one strength.
  scaled_height = shape_peak / max(1.0, curves.stroke.height / curves.best.height / overall)
  scale = scaled_height / curves.best.height
  scale_into(edit @best_levels, curves.best, points, scale)
  scale_into(edit @stroke_levels, curves.stroke, points, scale / overall)
  penalty =
    (F64(warp_penalty) * scaled_height / 100.0).round().to_int() else panic("forces are finite")
  cost = warping.align_levels(@best_levels, @stroke_levels, points, Penalty(penalty), edit @band)
  warped_distance = 100.0 * F64(cost) / (F64(points) * scaled_height)

  // The warped path is only used if it fits better. That's often clear without finding the median.
  end = margin + points.round_up(bound.lanes)
  if cost >= bound.least_unwarped_cost(@best_levels[margin..end], @stroke_levels[margin..end]) {
    distance = even_distance(curves, overall, best_peak, edit @keys)
    if distance <= warped_distance {
      measured = unwarped else zones.measure_unwarped(curves, best_peak)
      return Matching {
        path: grid.unwarped_sample_path(points, best.size, stroke.size),
        distance,
        zones: measured,
      }
    }
  }

  measured = zones.measure(curves, @band.path, best_peak, edit @excess)
  Matching {
    path: grid.sample_path(@band.path, points, best.size, stroke.size),
    distance: warped_distance,
    zones: measured,
  }
}

// A peak that has moved is softer on one side and harder on the other.
fn is_only_harder_or_softer(measured: [Zone; zone_count]) -> Bool {
  var is_harder = false, is_softer = false
  for zone in measured {
    is_harder |= zone.force > zone_noise
    is_softer |= zone.force < -zone_noise
  }

  is_harder != is_softer
}

// Counts the points where 100 times the difference in force is over a limit. The padding isn't.
simd fn points_apart(curves: Grid, limit: F64) -> Int {
  (best, stroke) = (curves.best.forces, curves.stroke.forces)
  var count = 0
  for at in 0..curves.points by lanes {
    count += masks
      .bitmask_x16(k => 100.0 * (stroke[at + k] - best[at + k]).abs() > limit)
      .count_ones()
  }

  count
}

// The distance with no warping, at whichever of two strengths fits better.
simd fn even_distance(curves: Grid, overall: F64, best_peak: F64, edit keys: List<i16>) -> F64 {
  proved require curves.is_bounded() and 1.0 <= best_peak <= 4e4

  median = strength.median_ratio(curves, best_peak, overall, edit keys) else overall
  (best, stroke) = (curves.best.forces, curves.stroke.forces)

  // Each sum has to be added up in order, so the two share a vector.
  var totals = [0.0; 2]
  for at in 0..curves.points by 4 {
    var from_overall = [0.0; 4], from_median = [0.0; 4]
    for k in 0..4 {
      from_overall[k] = (stroke[at + k] - overall * best[at + k]).abs()
      from_median[k] = (stroke[at + k] - median * best[at + k]).abs()
    }

    var first = [0.0; 4], second = [0.0; 4]
    for k in 0..4 {
      first[k] = if k % 2 == 0 { from_overall[k] } else { from_median[k - 1] }
    }

    for k in 0..4 {
      second[k] = if k % 2 == 0 { from_overall[k + 1] } else { from_median[k] }
    }

    for k in 0..2 {
      totals[k] = totals[k] + first[k] + second[k] + first[k + 2] + second[k + 2]
    }
  }

  min(
    100.0 * totals[0] / (F64(curves.points) * overall * curves.best.height),
    100.0 * totals[1] / (F64(curves.points) * median * curves.best.height),
  )
}

// Multiplies each force by the scale, and rounds a half away from zero.
simd fn scale_into(edit levels: List<Level>, curve: Curve, points: PointCount, scale: F64) {
  require curve.forces.size >= points + padding

  // This checks every force at once, so the conversion below has nothing to clamp.
  require scale >= 0.0, curve.height * scale < shape_peak + 0.5

  make_room(edit levels, points + 2 * margin, 0)
  for at in 0..points by padding {
    // Counting whole halves first leaves the rounding to narrow lanes.
    var halves = [Halves(0); padding]
    for k in 0..padding {
      doubled = curve.forces[at + k] * (2.0 * scale)
      halves[k] = Halves(doubled.to_int_clamped(-2 * max_level, 2 * max_level))
    }

    for k in 0..padding {
      levels[margin + at + k] = (halves[k] + 1 + (halves[k] >> 15)) >> 1
    }
  }
}

type Halves = i16 where -2 * max_level <= it <= 2 * max_level
