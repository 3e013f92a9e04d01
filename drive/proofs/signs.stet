// Why a zone's force has the sign of some pair that was compared there.
part of zones

pub spec fn is_above_in(curves: Grid, gain: F64, path: [Pair], zone: Int) -> Bool {
  is_on_grid(path, curves.points) and any pair in path {
    is_in_zone(pair, curves.points, zone)
      and gain * curves.stroke.forces[pair.stroke] > curves.best.forces[pair.best]
  }
}

pub spec fn is_below_in(curves: Grid, gain: F64, path: [Pair], zone: Int) -> Bool {
  is_on_grid(path, curves.points) and any pair in path {
    is_in_zone(pair, curves.points, zone)
      and gain * curves.stroke.forces[pair.stroke] < curves.best.forces[pair.best]
  }
}

spec fn is_in_zone(pair: Pair, points: PointCount, zone: Int) -> Bool {
  zone * points <= pair.best * zone_count < (zone + 1) * points
}

spec fn goes_forward(path: [Pair]) -> Bool {
  every at in 1..path.size { path[at - 1].best <= path[at].best }
}

pub proof fn force_comes_from_a_pair(
  curves: Grid,
  gain: F64,
  path: [Pair],
  best_peak: F64,
  zone: Int,
) {
  require is_on_grid(path, curves.points), covers(path, curves.points, curves.points)
  require 1.0 <= best_peak <= 4e4

  spec force = zone_along(curves, gain, path, best_peak, zone).force
  claim if force > 0.0 { is_above_in(curves, gain, path, zone) }
  claim if force < 0.0 { is_below_in(curves, gain, path, zone) }

  (from, to) =
    (before_zone(path, curves.points, zone).0, before_zone(path, curves.points, zone + 1).0)
  excess = excess_along(curves, gain, path)
  earlier_pairs_come_first(path, curves.points, zone)
  earlier_pairs_come_first(path, curves.points, zone + 1)
  unfold zone_along(curves, gain, path, best_peak, zone)
  mean_has_its_sign(total_of(excess, from, to), to - from, best_peak)
  total_has_a_sign_of_its_own(excess, from, to)
  prove every at in from..to { is_in_zone(path[at], curves.points, zone) }
}

proof fn earlier_pairs_come_first(path: [Pair], points: PointCount, zone: Int) {
  require is_on_grid(path, points), goes_forward(path)
  decreases path.size
  claim every at in 0..path.size {
    (at < before_zone(path, points, zone).0) == (path[at].best * zone_count < zone * points)
  }

  if path.size > 0 {
    earlier_pairs_come_first(path[..path.size - 1], points, zone)
  }
}

proof fn total_has_a_sign_of_its_own(values: [F64], from: Int, to: Int) {
  require 0 <= from, to <= values.size
  decreases max(0, to - from)
  claim if total_of(values, from, to) > 0.0 {
    any at in from..to { values[at] > 0.0 }
  }

  claim if total_of(values, from, to) < 0.0 {
    any at in from..to { values[at] < 0.0 }
  }

  if from < to { total_has_a_sign_of_its_own(values, from, to - 1) }
}

proof fn mean_has_its_sign(total: F64, pairs: Int, best_peak: F64) {
  require -2 * max_samples <= pairs <= 2 * max_samples, 1.0 <= best_peak <= 4e4
  require if pairs <= 0 { total == 0.0 }

  spec mean = 100.0 * total / (F64(pairs) * best_peak)
  claim (if mean > 0.0 { total > 0.0 }) and (if mean < 0.0 { total < 0.0 })
}
