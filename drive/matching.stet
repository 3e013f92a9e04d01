// Decides which points of two strokes are the same moment of the drive, and so how much of their
// difference is timing and how much is force. The curves are on the same grid.
import sorted
import ../dtw/alignment { max_samples }
import ../dtw/band { Level, margin }
import ../dtw/runs { Run }
import ../dtw/warping
import ./grid { Grid }
import ./zones

// What the taller curve's peak is scaled to before it's aligned.
const shape_peak = 10_000.0

// How far apart two strokes can be and still agree, in percent of the best's peak. A single point
// has more of a sensor's noise than a zone's mean does.
const point_noise = 3.0
const zone_noise = 2.0

// `distance` is the path's cost for each point, in percent of the best's peak, once the stroke has
// been scaled to the best's strength.
pub data Matching { path: List<Run>, distance: F64 }

// warp_penalty is in percent of the best's peak.
pub fn find(forces: Grid, best_peak: F64, warp_penalty: Int) -> Matching {
  points = forces.points
  (best, stroke) = (forces.best[..points], forces.stroke[..points])
  strength = overall_strength(best, stroke)
  even = Matching {
    path: runs.unwarped(points),
    distance: min(
      even_distance(best, stroke, strength),
      even_distance(best, stroke, median_ratio(best, stroke, best_peak) else strength),
    ),
  }

  // On a slope, harder and earlier can be the very same curve, and this calls it force. A caller
  // who makes warping free has asked for it to be called timing.
  if warp_penalty > 0 and is_only_harder_or_softer(forces, even.path, best_peak) { return even }

  warped = warp(best, stroke, strength, warp_penalty)
  if warped.distance < even.distance { warped } else { even }
}

// Whether the stroke agrees with the best over most of the drive, and differs in just one direction
// in the rest. A peak that has moved is softer on one side and harder on the other.
fn is_only_harder_or_softer(forces: Grid, even_path: [Run], best_peak: F64) -> Bool {
  points = forces.points
  var agreeing = 0
  for at in 0..points {
    agreeing += Int(100.0 * (forces.stroke[at] - forces.best[at]).abs() <= point_noise * best_peak)
  }

  if 2 * agreeing <= points { return false }

  measured = zones.measure(forces, even_path, best_peak)
  measured.any(zone => zone.force > zone_noise) != measured.any(zone => zone.force < -zone_noise)
}

// How many times as strong as the best the stroke is, whatever its timing. A change to the top
// misleads the peaks, and a change of rhythm the totals, so it's only as far from 1 as both say.
fn overall_strength(best: [F64], stroke: [F64]) -> F64 {
  by_peak = height(stroke) / height(best)
  by_total = stroke.sum(force => force.abs()) / best.sum(force => force.abs())

  // A stroke with no force is the same at any scale.
  if by_peak == 0.0 { return 1.0 }
  by_peak.clamp(min(1.0, by_total), max(1.0, by_total))
}

// The strength of a stroke that has the best's rhythm, which a short stretch doesn't affect. Forces
// near zero are left out, since their ratio is mostly noise.
fn median_ratio(best: [F64], stroke: [F64], best_peak: F64) -> F64? {
  var ratios = List<F64>()
  ratios.reserve(best.size)
  for point, force in best {
    if force > 0.1 * best_peak and stroke[point] > 0.0 { ratios.push(stroke[point] / force) }
  }

  if ratios.is_empty() { return none }
  middle = ratios.size / 2
  sorted.select_nth(edit ratios, middle, (a, b) => a < b)
  ratios[middle]
}

// The distance with no warping.
fn even_distance(best: [F64], stroke: [F64], strength: F64) -> F64 {
  var total = 0.0
  for point, force in best { total += (stroke[point] - strength * force).abs() }
  100.0 * total / (F64(best.size) * strength * height(best))
}

// Aligns the curves at one strength. Aligning the forces themselves would match a strong stroke's
// slopes with the best one's at equal force, and report its strength as bad timing.
fn warp(best: [F64], stroke: [F64], strength: F64, warp_penalty: Int) -> Matching {
  require 1 <= best.size <= max_samples, stroke.size == best.size

  best_height = height(best)
  scaled_height = shape_peak / max(1.0, height(stroke) / best_height / strength)
  scale = scaled_height / best_height
  penalty = u16(rounded(F64(warp_penalty) * scaled_height / 100.0))
  aligned =
    warping.align_levels(scaled(best, scale), scaled(stroke, scale / strength), best.size, penalty)
  Matching {
    distance: 100.0 * F64(aligned.cost) / (F64(best.size) * scaled_height),
    path: aligned.path,
  }
}

fn height(forces: [F64]) -> F64 {
  var tallest = 0.0
  for force in forces { tallest = max(tallest, force.abs()) }
  tallest
}

fn scaled(forces: [F64], scale: F64) -> List<Level> {
  var levels = List.filled(forces.size + 2 * margin, Level(0))
  for at, force in forces { levels[margin + at] = Level(rounded(force * scale)) }
  levels
}

fn rounded(value: F64) -> Int { value.round().to_int() else panic("forces are finite") }
