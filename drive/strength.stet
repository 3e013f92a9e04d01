// Estimates how many times as strong as the best a stroke is.
import sorted
import ./grid { Curve, Grid }

// How many times as strong as the best the stroke is, whatever its timing. A change to the top
// misleads the peaks, and a change of rhythm the totals, so it's only as far from 1 as both say.
pub fn overall(curves: Grid) -> F64 {
  by_peak = curves.stroke.height / curves.best.height

  // A stroke with no force is the same at any scale.
  if by_peak == 0.0 { return 1.0 }

  // The totals' last bits only matter if it's their ratio that's chosen.
  rough = curves.stroke.rough_total / curves.best.rough_total
  low = between_one_and(rough * (1.0 - grid.rough_error), by_peak)
  if low == between_one_and(rough * (1.0 + grid.rough_error), by_peak) { return low }
  between_one_and(curves.stroke.total() / curves.best.total(), by_peak)
}

fn between_one_and(limit: F64, value: F64) -> F64 { value.clamp(min(1.0, limit), max(1.0, limit)) }

// The strength of a stroke that has the best's rhythm, which a short stretch doesn't affect. Forces
// near zero are left out, since their ratio is mostly noise.
pub fn median_ratio(curves: Grid, best_peak: F64) -> F64? {
  var ratios = List<F64>()
  ratios.reserve(curves.points)
  for point, force in curves.best.forces {
    other = curves.stroke.forces[point]
    if force > 0.1 * best_peak and other > 0.0 { ratios.push(other / force) }
  }

  if ratios.is_empty() { return none }
  middle = ratios.size / 2
  sorted.select_nth(edit ratios, middle, (a, b) => a < b)
  ratios[middle]
}
