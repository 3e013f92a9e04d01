// Decides which points of two strokes are the same moment of the drive, and so how much of their
// difference is timing and how much is force. The curves are on the same grid.
import masks
import ../dtw/band { Level, Penalty, margin, max_level }
import ../dtw/runs { Run }
import ../dtw/warping
import ./grid { Curve, Grid, PointCount, padding }
import ./strength
import ./zones

// What the taller curve's peak is scaled to before it's aligned.
const shape_peak = F64(max_level)

// How far apart two strokes can be and still agree, in percent of the best's peak. A single point
// has more of a sensor's noise than a zone's mean does.
const point_noise = 3.0
const zone_noise = 2.0

const lanes = 16

// `distance` is the path's cost for each point, in percent of the best's peak, once the stroke has
// been scaled to the best's strength.
pub data Matching { path: List<Run>, distance: F64 }

// warp_penalty is in percent of the best's peak.
pub fn find(curves: Grid, best_peak: F64, warp_penalty: Int) -> Matching {
  overall = strength.overall(curves)
  even = Matching {
    path: runs.unwarped(curves.points),
    distance: even_distance(curves, overall, strength.median_ratio(curves, best_peak) else overall),
  }

  // On a slope, harder and earlier can be the very same curve, and this calls it force. A caller
  // who makes warping free has asked for it to be called timing.
  if warp_penalty > 0 and is_only_harder_or_softer(curves, even.path, best_peak) { return even }

  warped = warp(curves, overall, warp_penalty)
  if warped.distance < even.distance { warped } else { even }
}

// Whether the stroke agrees with the best over most of the drive, and differs in just one direction
// in the rest. A peak that has moved is softer on one side and harder on the other.
fn is_only_harder_or_softer(curves: Grid, even_path: [Run], best_peak: F64) -> Bool {
  if 2 * points_apart(curves, point_noise * best_peak) >= curves.points { return false }

  measured = zones.measure(curves, even_path, best_peak)
  measured.any(zone => zone.force > zone_noise) != measured.any(zone => zone.force < -zone_noise)
}

// Counts the points where 100 times the difference in force is over a limit. The padding isn't.
simd fn points_apart(curves: Grid, limit: F64) -> Int {
  (best, stroke) = (curves.best.forces[..], curves.stroke.forces[..])
  var count = 0
  for at in 0..curves.points by lanes {
    count += masks
      .bitmask_x16(k => 100.0 * (stroke[at + k] - best[at + k]).abs() > limit)
      .count_ones()
  }

  count
}

// The distance with no warping, at whichever of two strengths fits better.
fn even_distance(curves: Grid, one: F64, other: F64) -> F64 {
  var by_one = 0.0, by_other = 0.0
  for point in 0..curves.points {
    (best, stroke) = (curves.best.forces[point], curves.stroke.forces[point])
    by_one += (stroke - one * best).abs()
    by_other += (stroke - other * best).abs()
  }

  min(
    100.0 * by_one / (F64(curves.points) * one * curves.best.height),
    100.0 * by_other / (F64(curves.points) * other * curves.best.height),
  )
}

// Aligns the curves at one strength. Aligning the forces themselves would match a strong stroke's
// slopes with the best one's at equal force, and report its strength as bad timing.
fn warp(curves: Grid, overall: F64, warp_penalty: Int) -> Matching {
  scaled_height = shape_peak / max(1.0, curves.stroke.height / curves.best.height / overall)
  scale = scaled_height / curves.best.height
  penalty = F64(warp_penalty) * scaled_height / 100.0
  aligned = warping.align_levels(
    scaled(curves.best, curves.points, scale),
    scaled(curves.stroke, curves.points, scale / overall),
    curves.points,
    Penalty(penalty.round().to_int() else panic("forces are finite")),
  )

  Matching {
    distance: 100.0 * F64(aligned.cost) / (F64(curves.points) * scaled_height),
    path: aligned.path,
  }
}

// Multiplies each force by the scale, and rounds a half away from zero.
simd fn scaled(curve: Curve, points: PointCount, scale: F64) -> List<Level> {
  require curve.forces.size == points + padding

  // This checks every force at once, so the conversion below has nothing to clamp.
  require scale >= 0.0, curve.height * scale < shape_peak + 0.5

  var levels = List.filled(points + 2 * margin, Level(0))
  for at in 0..points by padding {
    // Counting whole halves first leaves the rounding to narrow lanes.
    var halves = [Halves(0); padding]
    for k in 0..padding {
      doubled = curve.forces[at + k] * (2.0 * scale)
      halves[k] = Halves(doubled.to_int_clamped(-2 * max_level, 2 * max_level))
    }

    for k in 0..padding {
      levels[margin + at + k] = (halves[k] + 1 + (halves[k] >> 15)) >> 1
    }
  }

  levels
}

type Halves = i16 where -2 * max_level <= it <= 2 * max_level
