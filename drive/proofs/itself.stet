// Why a stroke never differs from itself.
part of matching

proof fn itself_differs_nowhere(curves: Grid, best_peak: F64, warp_penalty: Percent) {
  spec path = chosen(curves, best_peak, warp_penalty).0

  require curves.is_bounded(), identical(curves.best, curves.stroke), curves.best.height > 0.0
  require 1.0 <= best_peak <= 4e4

  claim path == unwarped_path(curves.points)
  claim every at in 0..zone_count {
    zones.zone_along(curves, zones.as_rowed, path, best_peak, at) == Zone { force: 0.0, drift: 0.0 }
  }

  (height, peak) = (curves.best.height, curves.best.peak)
  prove curves.best.held / curves.best.held == 1.0
  scales = Scales(height, peak, height, 1.0, warp_penalty)
  itself_is_not_warped(warp_of(curves, scales), curves.points - 1)
  no_zone_differs(curves, best_peak)
}

proof fn itself_is_not_warped(model: Warp, last: Int) {
  spec path = model.path(u16(last), u16(last))

  require model.best == model.stroke, 0 <= last < max_samples
  decreases last

  claim model.cost(last, last) == 0 and path.size == last + 1
  claim every at in 0..last + 1 { path[at] == Pair { best: at, stroke: at } }

  if last > 0 { itself_is_not_warped(model, last - 1) }
}

proof fn no_zone_differs(curves: Grid, best_peak: F64) {
  spec path = unwarped_path(curves.points)

  require curves.is_bounded(), identical(curves.best, curves.stroke), 1.0 <= best_peak <= 4e4

  claim every at in 0..zone_count {
    zones.zone_along(curves, zones.as_rowed, path, best_peak, at) == Zone { force: 0.0, drift: 0.0 }
  } by {
    excess = zones.excess_along(curves, zones.as_rowed, path)
    (from, to) = (zones.first_point(curves.points, at), zones.first_point(curves.points, at + 1))
    zones.unwarped_zone(curves, zones.as_rowed, best_peak, at)
    prove every point in 0..curves.points { excess[point] == 0.0 } by {
      force = curves.best.forces[point]
      prove identical(1.0 * force, force)
      prove identical(excess[point], force - force)
    }

    nothing_adds_up(excess, from, to)
    is_no_share(zones.total_of(excess, from, to), to - from, best_peak)
  }
}

proof fn nothing_adds_up(values: [F64], from: Int, to: Int) {
  require every value in values { value == 0.0 }
  decreases max(0, to - from)
  claim zones.total_of(values, from, to) == 0.0

  if from < to { nothing_adds_up(values, from, to - 1) }
}

proof fn is_no_share(total: F64, pairs: Int, best_peak: F64) {
  require total == 0.0, 1 <= pairs <= max_samples, 1.0 <= best_peak <= 4e4
  claim 100.0 * total / (F64(pairs) * best_peak) == 0.0
}
