// What matching finds, with no working lists, no band and no rough keys.
part of matching

// The one matching of two curves.
pub spec fn is_matching_of(
  found: Matching,
  best: [i16],
  stroke: [i16],
  peak: i16,
  warp_penalty: Percent,
) -> Bool {
  require 1 <= best.size <= max_samples, 1 <= stroke.size <= max_samples

  curves = grid.grid_of(best, stroke)
  sampling = Sampling { points: curves.points, best_size: best.size, stroke_size: stroke.size }
  (path, distance) = chosen(curves, F64(peak), warp_penalty)
  found.path == sampling.path(path)
    and identical(found.distance, distance)
    and zones.are_along(found.zones, curves, zones.as_rowed, path, F64(peak))
}

// The path over the grid, and its distance.
pub spec fn chosen(curves: Grid, best_peak: F64, warp_penalty: Percent) -> ([Pair], F64) {
  opaque

  points = curves.points
  overall = strength.overall_of(curves)
  even = even_distance_of(curves, overall, best_peak)
  if is_force(curves, best_peak, warp_penalty) { return (unwarped_path(points), even) }

  // No two curves are ever out of range.
  (best, stroke) = (curves.best, curves.stroke)
  if not are_in_range(best.height, best.peak, stroke.height, overall) { return ([], even) }
  scales = Scales(best.height, best.peak, stroke.height, overall, warp_penalty)
  model = warp_of(curves, scales)
  cost = model.cost(points - 1, points - 1)
  warped = scales.distance(cost, points)
  if cost >= bound_of(curves, scales) and even <= warped { return (unwarped_path(points), even) }
  (model.path(u16(points - 1), u16(points - 1)), warped)
}

// The stroke agrees with the best over most of the drive, either as it was rowed or at an effort of
// 100, and is only harder or only softer in the rest, and not because its peak has moved.
pub spec fn is_force(curves: Grid, best_peak: F64, warp_penalty: Percent) -> Bool {
  opaque

  even = unwarped_path(curves.points)
  unwarped = zones.all_along(curves, zones.as_rowed, even, best_peak)
  levels = pairing.best_levels_along(curves, even, best_peak)
  is_harder = any zone in unwarped { zone.force > 2.0 }
  is_softer = any zone in unwarped { zone.force < -2.0 }
  as_rowed = 2 * count_apart(curves, 3.0 * best_peak, curves.points) < curves.points
    and is_harder != is_softer
    and not is_a_moved_peak(curves)
  warp_penalty > 0
    and (as_rowed
      or is_force_at_full_effort(levels, unwarped, curves.stroke.held / curves.best.held))
}

spec fn count_apart(curves: Grid, limit: F64, end: Int) -> Int {
  require end <= curves.points + padding
  decreases max(end, 0)
  claim 0 <= result <= max(end, 0)

  if end <= 0 { return 0 }
  gap = (curves.stroke.forces[end - 1] - curves.best.forces[end - 1]).abs()
  count_apart(curves, limit, end - 1) + Int(100.0 * gap > limit)
}

spec fn even_distance_of(curves: Grid, overall: F64, best_peak: F64) -> F64 {
  median = strength.median_of(strength.ratios(curves, best_peak, curves.points))
  closer_distance(curves, overall, median else overall)
}

spec fn notch_of(force: F64, scale: F64) -> Notch {
  opaque

  // This is well within the whole notch that bound.stet allows for.
  claim if force.abs() <= 4e4
      and 0.0 <= scale <= 1e22
      and (force * scale).abs() <= shape_height + 0.5 {
    (F64(result) - force * scale).abs() <= 0.51
  }

  halves = (force * (2.0 * scale)).to_int_clamped(-2 * max_notch, 2 * max_notch)
  Notch(i16(if halves < 0 { (halves - 1) / 2 } else { (halves + 1) / 2 }))
}

spec fn notches_of(curve: Curve, scale: F64, size: Int) -> [Notch] {
  require 0 <= size <= curve.forces.size
  claim result.size == size
  claim every at in 0..size { result[at] == notch_of(curve.forces[at], scale) }

  curve.forces[..size].map(force => notch_of(force, scale))
}

spec fn warp_of(curves: Grid, scales: Scales) -> Warp {
  opaque

  claim result.best.size == curves.points and result.stroke.size == curves.points

  Warp {
    best: notches_of(curves.best, scales.best, curves.points),
    stroke: notches_of(curves.stroke, scales.stroke, curves.points),
    penalty: scales.penalty,
  }
}

spec fn bound_of(curves: Grid, scales: Scales) -> Int {
  opaque

  size = curves.points.ceil_div(bound.lanes) * bound.lanes
  bound.least_unwarped_cost(
    notches_of(curves.best, scales.best, size),
    notches_of(curves.stroke, scales.stroke, size),
  )
}
