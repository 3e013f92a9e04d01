// Why the lanes in zones.stet hold each zone's totals.
part of zones

// Each edge is the first point that isn't before its zone.
spec fn are_edges(edges: [Total; edge_lanes], points: PointCount) -> Bool {
  (every zone in 0..edge_lanes {
    edges[zone] == first_point(points, zone) and 0 <= edges[zone] <= 2 * points
  }) and every zone in 0..zone_count + 1 { edges[zone] <= points }
}

pub spec fn first_point(points: PointCount, zone: Int) -> Int {
  (zone * points + zone_count - 1) / zone_count
}

spec fn are_before(
  pairs: [Total; edge_lanes],
  drifts: [Total; edge_lanes],
  path: [Pair],
  points: PointCount,
) -> Bool {
  require is_on_grid(path, points)

  every zone in 0..edge_lanes {
    pairs[zone] == before_zone(path, points, zone).0
      and drifts[zone] == before_zone(path, points, zone).1
  }
}

spec fn has_excess(excess: [F64], curves: Grid, gain: F64, path: [Pair]) -> Bool {
  require is_on_grid(path, curves.points)

  path.size <= excess.size
    and every at in 0..path.size { identical(excess[at], excess_along(curves, gain, path)[at]) }
}

proof fn starts_with_nothing(path: Path, points: PointCount) {
  spec nothing = pairs_in(path.runs[path.runs.size..])
  claim nothing.size == 0
  claim every zone in 0..edge_lanes { before_zone(nothing, points, zone) == (0, 0) }
}

proof fn run_is_next(path: Path, at: Int, points: PointCount) {
  spec (earlier, later) = (pairs_in(path.runs[at + 1..]), pairs_in(path.runs[at..]))

  require path.spans(points), 0 <= at < path.runs.size, is_on_grid(earlier, points)

  claim later == earlier + path.runs[at].pairs()
    and later.size <= path.pairs
    and is_on_grid(later, points)
}

proof fn one_more_excess(
  earlier: [F64],
  excess: [F64],
  curves: Grid,
  gain: F64,
  done: [Pair],
  run: Run,
) {
  require is_on_grid(done, curves.points), is_on_grid(done + run.pairs(), curves.points)
  require has_excess(earlier, curves, gain, done), done.size + run.size <= excess.size
  require run.best + run.size <= curves.points, run.stroke + run.size <= curves.points
  require every at in 0..done.size { identical(excess[at], earlier[at]) }
  require every k in 0..run.size {
    identical(
      excess[done.size + k],
      gain * curves.stroke.forces[run.stroke + k] - curves.best.forces[run.best + k],
    )
  }

  claim has_excess(excess, curves, gain, done + run.pairs())
}

proof fn run_before_zone(done: [Pair], run: Run, points: PointCount, zone: Int, size: Int) {
  spec path = done + run.pairs()[..size]
  spec added = min(max(first_point(points, zone) - run.best, 0), size)

  require is_on_grid(done, points),
    is_on_grid(done + run.pairs(), points),
    0 <= size <= run.size,
    zone >= 0
  decreases size

  claim is_on_grid(path, points)
  claim before_zone(path, points, zone)
    == (
      before_zone(done, points, zone).0 + added,
      before_zone(done, points, zone).1 + added * (run.stroke - run.best),
    )

  if size > 0 { run_before_zone(done, run, points, zone, size - 1) }
}

proof fn unwarped_before_zone(points: PointCount, zone: Int, size: Int) {
  spec path = unwarped_path(points)[..size]

  require 0 <= size <= points, zone >= 0
  decreases size

  claim before_zone(path, points, zone) == (min(size, first_point(points, zone)), 0)

  if size > 0 { unwarped_before_zone(points, zone, size - 1) }
}

pub proof fn unwarped_zone(curves: Grid, gain: F64, best_peak: F64, zone: Int) {
  spec (path, from, to) = (
    unwarped_path(curves.points),
    first_point(curves.points, zone),
    first_point(curves.points, zone + 1),
  )

  require 0 <= zone < zone_count

  claim 0 <= from < to <= curves.points
  claim identical(zone_along(curves, gain, path, best_peak, zone), Zone {
    force: 100.0 * total_of(excess_along(curves, gain, path), from, to)
      / (F64(to - from) * best_peak),
    drift: 0.0,
  })

  unwarped_before_zone(curves.points, zone, curves.points)
  unwarped_before_zone(curves.points, zone + 1, curves.points)
  prove F64(to - from) * F64(curves.points - 1) >= 1.0
  prove identical(100.0 * F64(0) / (F64(to - from) * F64(curves.points - 1)), 0.0)
}

// A total has the first `done` of the values from..to.
spec fn is_added(total: F64, values: [F64], from: Int, to: Int, done: Int) -> Bool {
  identical(total, total_of(values, from, min(to, from + done)))
}

spec fn with_row(total: F64, row: [F64; lanes], size: Int) -> F64 {
  require size <= lanes
  decreases max(size, 0)

  if size <= 0 { total } else { with_row(total, row, size - 1) + row[size - 1] }
}

proof fn one_more_row(total: F64, row: [F64; lanes], values: [F64], from: Int, to: Int, done: Int) {
  spec size = min(to - from - done, lanes)

  require is_added(total, values, from, to, done), from >= 0, done >= 0, to <= values.size
  require every k in 0..size { identical(row[k], values[from + done + k]) }

  claim is_added(with_row(total, row, size), values, from, to, done + lanes)
}
