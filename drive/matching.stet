// Decides which points of two strokes are the same moment of the drive, and so how much of their
// difference is timing and how much is force. It measures the stroke as it was rowed, and leaves
// technique to judging.stet.
import masks
import ../dtw/alignment { Pair, covers, max_samples }
import ../dtw/band { Band, Notch, Penalty, margin, max_notch }
import ../dtw/runs
import ../dtw/scratch { make_room }
import ../dtw/warp { Warp }
import ../dtw/warping
import ./bound
import ./grid { Grid, PointCount, padding, unwarped_path }
import ./grid_curve { Curve }
import ./pairing { Pairing }
import ./percent { Percent }
import ./sample_paths { Sampling, sample_path, unwarped_sample_path }
import ./strength { Totals }
import ./technique
import ./zones { Zone, zone_count }

part force_or_timing, matching_model, proofs/itself, proofs/scales

// What the taller curve's height is scaled to before it's aligned.
const shape_height = F64(max_notch)

// `distance` is the path's cost for each point, in percent of the best's peak, once the stroke has
// been scaled to the best's strength. `path` is in the samples of the two strokes.
pub data Matching { path: List<Pair>, distance: F64, zones: [Zone; zone_count] }

// The lists that matching needs along the way. They can only be used with one best stroke, since
// its totals are kept.
pub data Matcher {
  best_totals: Totals = Totals {},
  notches: Notches = Notches {},
  keys: List<i16> = [],
}

// `curves` is the grid of the two strokes, and warp_penalty is in percent of the best's peak.
// Besides the matching, this gives the points that it compared, in `pairs`. `room` is for measuring
// zones.
pub fn Matcher.find(
  edit self,
  curves: Grid,
  best: [i16],
  stroke: [i16],
  peak: i16,
  warp_penalty: Percent,
  edit pairs: Pairing,
  edit room: List<F64>,
) -> Matching {
  require 1 <= best.size <= max_samples, 1 <= stroke.size <= max_samples
  proved require peak > 0 and best.has(peak) and @best_totals.are_for(best)
  proved require identical(curves, grid.grid_of(best, stroke))
  proved require curves.is_bounded() and curves.best.height > 0.0
  claim @best_totals.are_for(best)
  claim pairs.spans(curves.points)
  claim pairs.path(curves.points) == chosen(curves, F64(peak), warp_penalty).0
  claim covers(result.path, best.size, stroke.size)
  claim is_matching_of(result, best, stroke, peak, warp_penalty)
  claim if stroke == best {
    every zone in result.zones { zone.force == 0.0 and zone.drift == 0.0 }
  }

  claim if is_force(curves, F64(peak), warp_penalty) {
    every zone in result.zones { zone.drift == 0.0 }
  }

  (points, best_peak) = (curves.points, F64(peak))
  overall = strength.overall(curves, edit @best_totals, proof_only(best))
  proof overall_is_in_range(curves.best.held, curves.stroke.held, overall)
  proof if stroke == best { itself_differs_nowhere(curves, best_peak, warp_penalty) }

  pairs.is_warped = false
  unwarped = zones.measure_unwarped(curves, zones.as_rowed, best_peak)
  if calls_it_force(curves, unwarped, best_peak, warp_penalty, edit room) {
    distance = even_distance(curves, overall, best_peak, edit @keys)
    path = unwarped_sample_path(points, best.size, stroke.size)
    return Matching { path, distance, zones: unwarped }
  }

  scales = Scales(curves.best.height, curves.best.peak, curves.stroke.height, overall, warp_penalty)
  (cost, surely_fits_better) = @notches.align(curves, scales)
  warped_distance = scales.distance(cost, points)

  // The warped path is only used if it fits better. That's often clear without finding the median.
  if not surely_fits_better {
    distance = even_distance(curves, overall, best_peak, edit @keys)
    if distance <= warped_distance {
      path = unwarped_sample_path(points, best.size, stroke.size)
      return Matching { path, distance, zones: unwarped }
    }
  }

  pairs.is_warped = true
  swap(edit pairs.warped, edit @notches.band.path)
  measured = zones.measure(curves, zones.as_rowed, pairs.warped, best_peak, edit room)
  path = sample_path(pairs.warped, points, best.size, stroke.size)
  Matching { path, distance: warped_distance, zones: measured }
}

// The two curves as they're aligned.
pub data Notches { best: List<Notch> = [], stroke: List<Notch> = [], band: Band = Band {} }

// Leaves the cheapest path in the band. Returns its cost, and whether that's below the bound for
// the unwarped path.
inline fn Notches.align(edit self, curves: Grid, scales: Scales) -> (Int, Bool) {
  proved require scales.fit(curves.best.height, curves.stroke.height)
  spec model = warp_of(curves, scales)
  spec last = curves.points - 1
  claim result.0 == model.cost(last, last) and result.1 == (result.0 < bound_of(curves, scales))
  claim runs.pairs_in(@band.path.runs) == model.path(u16(last), u16(last))
  claim @band.path.spans(curves.points)

  points = curves.points
  scale_into(edit @best, curves.best, points, scales.best)
  scale_into(edit @stroke, curves.stroke, points, scales.stroke)
  prove band.inner_warp(@best, @stroke, points, scales.penalty) == model

  cost = warping.align_notches(@best, @stroke, points, scales.penalty, edit @band)
  proof runs.runs_are_the_cheapest_path(model, last, last)

  end = margin + points.round_up(bound.lanes)
  prove @best[margin..end] == notches_of(curves.best, scales.best, end - margin)
  prove @stroke[margin..end] == notches_of(curves.stroke, scales.stroke, end - margin)
  (cost, cost < bound.least_unwarped_cost(@best[margin..end], @stroke[margin..end]))
}

// Aligning the forces themselves would match a strong stroke's slopes with the best one's at equal
// force, and report its strength as bad timing. So the curves are scaled to one strength. `peak`
// is what the best's becomes.
type Scales { best: F64, stroke: F64, peak: F64, penalty: Penalty }

inline fn Scales.new(
  best_height: F64,
  best_peak: F64,
  stroke_height: F64,
  overall: F64,
  warp_penalty: Percent,
) -> Scales {
  proved require are_in_range(best_height, best_peak, stroke_height, overall)
  claim if overall == 1.0 { identical(result.best, result.stroke) }
  claim result.fit(best_height, stroke_height)

  excess = stroke_height / best_height / overall
  height = shape_height / max(1.0, excess)
  prove 0.0 <= excess <= 1e20
    and 1e-17 <= height <= shape_height + 0.001
    and excess * height <= shape_height + 0.001
  best = height / best_height
  peak = height * (best_peak / best_height)
  penalty = rounded_penalty(F64(warp_penalty) * peak / 100.0)
  prove if overall == 1.0 { identical(overall, 1.0) and identical(best / 1.0, best) }
  Scales { best, stroke: best / overall, peak, penalty }
}

inline fn rounded_penalty(exact: F64) -> Penalty {
  proved require 0.0 <= exact <= shape_height + 0.1
  claim never panics

  prove 0.0 <= exact.round() <= shape_height + 0.7
  Penalty(u16(exact.round().to_int(0, max_notch) else never))
}

inline fn Scales.distance(self, cost: Int, points: PointCount) -> F64 {
  100.0 * F64(cost) / (F64(points) * @peak)
}

// The distance with no warping, at whichever of two strengths fits better.
fn even_distance(curves: Grid, overall: F64, best_peak: F64, edit keys: List<i16>) -> F64 {
  proved require curves.is_bounded() and 1.0 <= best_peak <= 4e4
  claim identical(result, even_distance_of(curves, overall, best_peak))

  median = strength.median_ratio(curves, best_peak, overall, edit keys) else overall
  closer_distance(curves, overall, median)
}

simd fn closer_distance(curves: Grid, overall: F64, median: F64) -> F64 {
  (best, stroke) = (curves.best.forces, curves.stroke.forces)

  // Each sum has to be added up in order, so the two share a vector.
  var totals = [0.0; 2]
  for at in 0..curves.points by 4 {
    var from_overall = [0.0; 4], from_median = [0.0; 4]
    for k in 0..4 {
      from_overall[k] = (stroke[at + k] - overall * best[at + k]).abs()
      from_median[k] = (stroke[at + k] - median * best[at + k]).abs()
    }

    var first = [0.0; 4], second = [0.0; 4]
    for k in 0..4 {
      first[k] = if k % 2 == 0 { from_overall[k] } else { from_median[k - 1] }
    }

    for k in 0..4 {
      second[k] = if k % 2 == 0 { from_overall[k + 1] } else { from_median[k] }
    }

    for k in 0..2 {
      totals[k] = totals[k] + first[k] + second[k] + first[k + 2] + second[k + 2]
    }
  }

  min(
    100.0 * totals[0] / (F64(curves.points) * overall * curves.best.peak),
    100.0 * totals[1] / (F64(curves.points) * median * curves.best.peak),
  )
}

// Multiplies each force by the scale, and rounds a half away from zero.
simd fn scale_into(edit notches: List<Notch>, curve: Curve, points: PointCount, scale: F64) {
  require curve.forces.size >= points + padding

  // This checks every force at once, so the conversion below has nothing to clamp.
  require scale >= 0.0, curve.height * scale < shape_height + 0.5
  claim notches.size >= points + 2 * margin
  claim every at in 0..points.round_up(padding) {
    notches[margin + at] == notch_of(curve.forces[at], scale)
  }

  make_room(edit notches, points + 2 * margin, 0)
  for block in 0..points.ceil_div(padding) {
    // Counting whole halves first leaves the rounding to narrow lanes.
    at = padding * block
    var halves = [Halves(0); padding]
    for k in 0..padding {
      doubled = curve.forces[at + k] * (2.0 * scale)
      halves[k] = Halves(doubled.to_int_clamped(-2 * max_notch, 2 * max_notch))
    }

    for k in 0..padding {
      notches[margin + at + k] = (halves[k] + 1 + (halves[k] >> 15)) >> 1
    }
  }
}

type Halves = i16 where -2 * max_notch <= it <= 2 * max_notch
