// Decides which points of two strokes are the same moment of the drive, and so how much of their
// difference is timing and how much is force. The curves are on the same grid.
import masks
import ../dtw/alignment { Pair, covers, max_samples }
import ../dtw/band { Band, Notch, Penalty, margin, max_notch }
import ../dtw/runs
import ../dtw/scratch { make_room }
import ../dtw/warp { Warp }
import ../dtw/warping
import ./bound
import ./grid { Grid, PointCount, Room, padding, unwarped_path }
import ./grid_curve { Curve }
import ./percent { Percent }
import ./sample_paths { Sampling, sample_path, unwarped_sample_path }
import ./strength { Totals }
import ./technique { Judgement, Technique }
import ./zones { Zone, zone_count }

part force_or_timing, matching_model, proofs/itself, proofs/scales

// What the taller curve's height is scaled to before it's aligned.
const shape_height = F64(max_notch)

// `distance` is the path's cost for each point, in percent of the best's peak, once the stroke has
// been scaled to the best's strength. `path` is in the samples of the two strokes.
pub data Matching { path: List<Pair>, distance: F64, zones: [Zone; zone_count] }

// The lists that matching needs along the way. A session keeps them, to save making and clearing
// them for each stroke. No answer depends on what an earlier stroke left in them, as long as
// they're only used with one best stroke.
pub data Workspace {
  forces: Room = Room {},
  best_totals: Totals = Totals {},
  notches: Notches = Notches {},
  keys: List<i16> = [],
  excess: List<F64> = [],
  // Whether the last stroke's path is the one in the band.
  is_warped: Bool = false,
}

// warp_penalty is in percent of the best's peak.
pub fn Workspace.find(
  edit self,
  best: [i16],
  stroke: [i16],
  peak: i16,
  warp_penalty: Percent,
) -> Matching {
  require 1 <= best.size <= max_samples, 1 <= stroke.size <= max_samples
  proved require peak > 0 and best.has(peak) and @best_totals.are_for(best)
  claim @best_totals.are_for(best) and @forces.holds(best, stroke)
  claim @holds_path(
    chosen(grid.grid_of(best, stroke), F64(peak), warp_penalty).0,
    grid.point_count(best.size, stroke.size),
  )
  claim covers(result.path, best.size, stroke.size)
  claim is_matching_of(result, best, stroke, peak, warp_penalty)
  claim if stroke == best {
    every zone in result.zones { zone.force == 0.0 and zone.drift == 0.0 }
  }

  claim if is_force(grid.grid_of(best, stroke), F64(peak), warp_penalty) {
    every zone in result.zones { zone.drift == 0.0 }
  }

  @is_warped = false
  @forces.fill(best, stroke)
  curves = @forces.grid(best, stroke)
  (points, best_peak) = (curves.points, F64(peak))
  overall = strength.overall(curves, edit @best_totals, proof_only(best))
  proof overall_is_in_range(curves.best.held, curves.stroke.held, overall)
  proof if stroke == best { itself_differs_nowhere(curves, best_peak, warp_penalty) }

  unwarped = zones.measure_unwarped(curves, 1.0, best_peak)
  if calls_it_force(curves, unwarped, best_peak, warp_penalty) {
    distance = even_distance(curves, overall, best_peak, edit @keys)
    return Matching {
      path: unwarped_sample_path(points, best.size, stroke.size),
      distance,
      zones: unwarped,
    }
  }

  scales = Scales(curves.best.height, curves.best.peak, curves.stroke.height, overall, warp_penalty)
  (cost, surely_fits_better) = @notches.align(curves, scales)
  warped_distance = scales.distance(cost, points)

  // The warped path is only used if it fits better. That's often clear without finding the median.
  if not surely_fits_better {
    distance = even_distance(curves, overall, best_peak, edit @keys)
    if distance <= warped_distance {
      return Matching {
        path: unwarped_sample_path(points, best.size, stroke.size),
        distance,
        zones: unwarped,
      }
    }
  }

  @is_warped = true
  measured = zones.measure(curves, 1.0, @notches.band.path, best_peak, edit @excess)
  Matching {
    path: sample_path(@notches.band.path, points, best.size, stroke.size),
    distance: warped_distance,
    zones: measured,
  }
}

// Finds the effort of the stroke that was just matched, and measures it at an effort of 100 along
// the same path. A light stroke keeps the zones that it has.
pub fn Workspace.judge(
  edit self,
  best: [i16],
  stroke: [i16],
  peak: i16,
  as_rowed: [Zone; zone_count],
  limits: Technique,
  path: ProofOnly<List<Pair>>,
) -> Judgement {
  spec model = grid.grid_of(best, stroke)

  require 1 <= best.size <= max_samples, 1 <= stroke.size <= max_samples
  proved require @forces.holds(best, stroke) and @holds_path(path, model.points)
  proved require zones.are_along(as_rowed, model, 1.0, path, F64(peak))
  claim identical(@best_totals, old @best_totals)
  claim identical(result, judgement_of(model, path, F64(peak), limits))
  claim if every zone in as_rowed { zone.force == 0.0 } {
    result.effort.percent == 100.0 and identical(result.zones, as_rowed)
  }

  claim every at in 0..zone_count { identical(result.zones[at].drift, as_rowed[at].drift) }

  curves = @forces.grid(best, stroke)
  shortfall = measure_again(curves, 0.0, @is_warped, @notches.band.path, F64(peak), edit @excess)
  effort = limits.effort(zones.best_levels(shortfall), as_rowed)
  if effort.pressure is :light { return Judgement { effort, zones: as_rowed } }

  gain = 100.0 / effort.percent
  prove if effort.percent == 100.0 { identical(gain, 1.0) }
  scaled = measure_again(curves, gain, @is_warped, @notches.band.path, F64(peak), edit @excess)
  Judgement { effort, zones: scaled }
}

fn measure_again(
  curves: Grid,
  gain: F64,
  is_warped: Bool,
  warped: runs.Path,
  best_peak: F64,
  edit room: List<F64>,
) -> [Zone; zone_count] {
  proved require not is_warped or warped.spans(curves.points)
  spec path = if is_warped { runs.pairs_in(warped.runs) } else { unwarped_path(curves.points) }
  claim zones.is_on_grid(path, curves.points)
  claim identical(result, zones.all_along(curves, gain, path, best_peak))

  if is_warped {
    zones.measure(curves, gain, warped, best_peak, edit room)
  } else {
    zones.measure_unwarped(curves, gain, best_peak)
  }
}

// The two curves as they're aligned.
pub data Notches { best: List<Notch> = [], stroke: List<Notch> = [], band: Band = Band {} }

// Leaves the cheapest path in the band. Returns its cost, and whether that's below the bound for
// the unwarped path.
inline fn Notches.align(edit self, curves: Grid, scales: Scales) -> (Int, Bool) {
  proved require scales.fit(curves.best.height, curves.stroke.height)
  spec model = warp_of(curves, scales)
  spec last = curves.points - 1
  claim result.0 == model.cost(last, last) and result.1 == (result.0 < bound_of(curves, scales))
  claim runs.pairs_in(@band.path.runs) == model.path(u16(last), u16(last))
  claim @band.path.spans(curves.points)

  points = curves.points
  scale_into(edit @best, curves.best, points, scales.best)
  scale_into(edit @stroke, curves.stroke, points, scales.stroke)
  prove band.inner_warp(@best, @stroke, points, scales.penalty) == model

  cost = warping.align_notches(@best, @stroke, points, scales.penalty, edit @band)
  proof runs.runs_are_the_cheapest_path(model, last, last)

  end = margin + points.round_up(bound.lanes)
  prove @best[margin..end] == notches_of(curves.best, scales.best, end - margin)
  prove @stroke[margin..end] == notches_of(curves.stroke, scales.stroke, end - margin)
  (cost, cost < bound.least_unwarped_cost(@best[margin..end], @stroke[margin..end]))
}

// Aligning the forces themselves would match a strong stroke's slopes with the best one's at equal
// force, and report its strength as bad timing. So the curves are scaled to one strength. `peak`
// is what the best's becomes.
type Scales { best: F64, stroke: F64, peak: F64, penalty: Penalty }

inline fn Scales.new(
  best_height: F64,
  best_peak: F64,
  stroke_height: F64,
  overall: F64,
  warp_penalty: Percent,
) -> Scales {
  proved require are_in_range(best_height, best_peak, stroke_height, overall)
  claim if overall == 1.0 { identical(result.best, result.stroke) }
  claim result.fit(best_height, stroke_height)

  excess = stroke_height / best_height / overall
  height = shape_height / max(1.0, excess)
  prove 0.0 <= excess <= 1e20
    and 1e-17 <= height <= shape_height + 0.001
    and excess * height <= shape_height + 0.001
  best = height / best_height
  peak = height * (best_peak / best_height)
  penalty = rounded_penalty(F64(warp_penalty) * peak / 100.0)
  prove if overall == 1.0 { identical(overall, 1.0) and identical(best / 1.0, best) }
  Scales { best, stroke: best / overall, peak, penalty }
}

inline fn rounded_penalty(exact: F64) -> Penalty {
  proved require 0.0 <= exact <= shape_height + 0.1
  claim never panics

  prove 0.0 <= exact.round() <= shape_height + 0.7
  Penalty(u16(exact.round().to_int(0, max_notch) else never))
}

inline fn Scales.distance(self, cost: Int, points: PointCount) -> F64 {
  100.0 * F64(cost) / (F64(points) * @peak)
}

// The distance with no warping, at whichever of two strengths fits better.
fn even_distance(curves: Grid, overall: F64, best_peak: F64, edit keys: List<i16>) -> F64 {
  proved require curves.is_bounded() and 1.0 <= best_peak <= 4e4
  claim identical(result, even_distance_of(curves, overall, best_peak))

  median = strength.median_ratio(curves, best_peak, overall, edit keys) else overall
  closer_distance(curves, overall, median)
}

simd fn closer_distance(curves: Grid, overall: F64, median: F64) -> F64 {
  (best, stroke) = (curves.best.forces, curves.stroke.forces)

  // Each sum has to be added up in order, so the two share a vector.
  var totals = [0.0; 2]
  for at in 0..curves.points by 4 {
    var from_overall = [0.0; 4], from_median = [0.0; 4]
    for k in 0..4 {
      from_overall[k] = (stroke[at + k] - overall * best[at + k]).abs()
      from_median[k] = (stroke[at + k] - median * best[at + k]).abs()
    }

    var first = [0.0; 4], second = [0.0; 4]
    for k in 0..4 {
      first[k] = if k % 2 == 0 { from_overall[k] } else { from_median[k - 1] }
    }

    for k in 0..4 {
      second[k] = if k % 2 == 0 { from_overall[k + 1] } else { from_median[k] }
    }

    for k in 0..2 {
      totals[k] = totals[k] + first[k] + second[k] + first[k + 2] + second[k + 2]
    }
  }

  min(
    100.0 * totals[0] / (F64(curves.points) * overall * curves.best.peak),
    100.0 * totals[1] / (F64(curves.points) * median * curves.best.peak),
  )
}

// Multiplies each force by the scale, and rounds a half away from zero.
simd fn scale_into(edit notches: List<Notch>, curve: Curve, points: PointCount, scale: F64) {
  require curve.forces.size >= points + padding

  // This checks every force at once, so the conversion below has nothing to clamp.
  require scale >= 0.0, curve.height * scale < shape_height + 0.5
  claim notches.size >= points + 2 * margin
  claim every at in 0..points.round_up(padding) {
    notches[margin + at] == notch_of(curve.forces[at], scale)
  }

  make_room(edit notches, points + 2 * margin, 0)
  for block in 0..points.ceil_div(padding) {
    // Counting whole halves first leaves the rounding to narrow lanes.
    at = padding * block
    var halves = [Halves(0); padding]
    for k in 0..padding {
      doubled = curve.forces[at + k] * (2.0 * scale)
      halves[k] = Halves(doubled.to_int_clamped(-2 * max_notch, 2 * max_notch))
    }

    for k in 0..padding {
      notches[margin + at + k] = (halves[k] + 1 + (halves[k] >> 15)) >> 1
    }
  }
}

type Halves = i16 where -2 * max_notch <= it <= 2 * max_notch
