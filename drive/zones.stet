// Measures how a stroke differs from the best one in each twentieth of the drive.
import ../dtw/alignment { Pair, covers, max_samples }
import ../dtw/runs { Path, Run, longest_run, pairs_in }
import ../dtw/scratch { make_room }
import ./grid { Grid, PointCount, unwarped_path }

part proofs/signs, proofs/zones

pub const zone_count = 20

// A stroke's forces are multiplied by a gain as they're measured. This one leaves them alone.
pub const as_rowed = 1.0

// Zones are positions in the best stroke. Both numbers are means over the zone's aligned pairs.
pub data Zone {
  // How much harder the stroke pulled, in percent of the best stroke's peak. Negative is weaker.
  force: F64,
  // How much later in its own drive the stroke got here, in percent of the drive. Negative is
  // earlier.
  drift: F64,
}

pub spec fn is_on_grid(path: [Pair], points: PointCount) -> Bool {
  path.size < 2 * points
    and every pair in path { 0 <= pair.best < points and 0 <= pair.stroke < points }
}

// How many of a path's pairs come before a zone, and their total drift.
pub spec fn before_zone(path: [Pair], points: PointCount, zone: Int) -> (Int, Int) {
  opaque

  require is_on_grid(path, points)
  decreases path.size
  claim 0 <= result.0 <= path.size and -max_samples * result.0 <= result.1 <= max_samples * result.0

  pair = path.last() else return (0, 0)
  (pairs, drift) = before_zone(path[..path.size - 1], points, zone)
  if pair.best * zone_count < zone * points {
    (pairs + 1, drift + pair.stroke - pair.best)
  } else {
    (pairs, drift)
  }
}

// How much harder the stroke is at each of a path's pairs, once it's multiplied by the gain.
pub spec fn excess_along(curves: Grid, gain: F64, path: [Pair]) -> [F64] {
  opaque

  require is_on_grid(path, curves.points)
  claim result.size == path.size
  claim every at, pair in path {
    identical(result[at], gain * curves.stroke.forces[pair.stroke] - curves.best.forces[pair.best])
  }

  path.map(pair => gain * curves.stroke.forces[pair.stroke] - curves.best.forces[pair.best])
}

// Adds up some values from the first to the last.
pub spec fn total_of(values: [F64], from: Int, to: Int) -> F64 {
  decreases max(0, to - from)

  if to <= from {
    0.0
  } else {
    total_of(values, from, to - 1) + (values.get(to - 1) else 0.0)
  }
}

pub spec fn zone_along(curves: Grid, gain: F64, path: [Pair], best_peak: F64, zone: Int) -> Zone {
  opaque

  require is_on_grid(path, curves.points)

  (from, earlier_drift) = before_zone(path, curves.points, zone)
  (to, drift) = before_zone(path, curves.points, zone + 1)
  pairs = F64(to - from)
  Zone {
    force: 100.0 * total_of(excess_along(curves, gain, path), from, to) / (pairs * best_peak),
    drift: 100.0 * F64(drift - earlier_drift) / (pairs * F64(curves.points - 1)),
  }
}

pub spec fn are_along(
  measured: [Zone; zone_count],
  curves: Grid,
  gain: F64,
  path: [Pair],
  best_peak: F64,
) -> Bool {
  is_on_grid(path, curves.points) and every zone in 0..zone_count {
    identical(measured[zone], zone_along(curves, gain, path, best_peak, zone))
  }
}

pub spec fn all_along(curves: Grid, gain: F64, path: [Pair], best_peak: F64) -> [Zone; zone_count] {
  opaque

  require is_on_grid(path, curves.points)
  claim are_along(result, curves, gain, path, best_peak)

  var found = [Zone { force: 0.0, drift: 0.0 }; zone_count]
  for zone in 0..zone_count {
    found[zone] = zone_along(curves, gain, path, best_peak, zone)
  }

  found
}

// A lane for each zone, in whole vectors. What the lanes after the last zone find isn't used.
const lanes = 8
const groups = 3
const zone_lanes = groups * lanes

// The start of each zone, and the end of the last lane's, in whole vectors of narrower lanes.
const edge_lanes = 32

// A number of pairs, or their total drift.
type Total = i32 where -2 * max_samples * max_samples <= it <= 2 * max_samples * max_samples

// The curves are on the same grid, and the path covers them, so no zone is empty.
pub simd fn measure(
  curves: Grid,
  gain: F64,
  path: Path,
  best_peak: F64,
  edit room: List<F64>,
) -> [Zone; zone_count] {
  require path.pairs < 2 * curves.points
  proved require path.spans(curves.points)
  spec whole = pairs_in(path.runs)
  claim are_along(result, curves, gain, whole, best_peak)

  edges = first_points(curves.points)
  make_room(edit room, path.pairs + longest_run, 0.0)
  edit excess = room[..path.pairs + longest_run]
  var pairs_before = [Total(0); edge_lanes], drift_before = [Total(0); edge_lanes]
  var count = 0

  // No pairs come before any zone yet.
  proof starts_with_nothing(path, curves.points)
  for at, run in reverse path.runs {
    spec done = pairs_in(path.runs[at..])

    invariant count == done.size and count <= path.pairs and is_on_grid(done, curves.points)
    invariant has_excess(excess, curves, gain, done)
    invariant are_before(pairs_before, drift_before, done, curves.points)

    proof run_is_next(path, at, curves.points)
    best = curves.best.forces[run.best..run.best + longest_run]
    stroke = curves.stroke.forces[run.stroke..run.stroke + longest_run]
    spec earlier = excess
    subtract(stroke, gain, best, edit excess[count..count + longest_run])
    proof one_more_excess(earlier, excess, curves, gain, pairs_in(path.runs[at + 1..]), run)
    count += run.size
    add_run(
      edit pairs_before,
      edit drift_before,
      edges,
      run,
      curves.points,
      proof_only(pairs_in(path.runs[at + 1..])),
    )
  }

  // Every run has been counted.
  prove path.runs[0..] == path.runs
  forces = add_up(pairs_before, count, proof_only(excess_along(curves, gain, whole)), at => {
    var row = [0.0; lanes]
    for k in 0..lanes { row[k] = excess[at + k] }
    row
  })

  pairs = gaps(pairs_before)
  drifts = gaps(drift_before)
  var mean_drifts = [0.0; zone_lanes]
  for k in 0..zone_lanes {
    mean_drifts[k] = 100.0 * drifts[k] / (pairs[k] * F64(curves.points - 1))
  }

  measured = as_zones(forces, pairs, best_peak, mean_drifts)
  prove every zone in 0..zone_count {
    identical(measured[zone], zone_along(curves, gain, whole, best_peak, zone))
  } by {
    unfold zone_along(curves, gain, whole, best_peak, zone)
  }

  measured
}

inline fn subtract(stroke: [F64], gain: F64, best: [F64], edit excess: [F64]) {
  require stroke.size == longest_run, best.size == longest_run, excess.size == longest_run
  claim every k in 0..longest_run { identical(excess[k], gain * stroke[k] - best[k]) }

  for k in 0..longest_run { excess[k] = gain * stroke[k] - best[k] }
}

// Counts a run's pairs that come before each zone.
inline fn add_run(
  edit pairs_before: [Total; edge_lanes],
  edit drift_before: [Total; edge_lanes],
  edges: [Total; edge_lanes],
  run: Run,
  points: PointCount,
  done: ProofOnly<List<Pair>>,
) {
  proved require are_edges(edges, points)
    and is_on_grid(done, points)
    and is_on_grid(done + run.pairs(), points)
  proved require are_before(pairs_before, drift_before, done, points)
  claim are_before(pairs_before, drift_before, done + run.pairs(), points)

  (from, size, drift) = (i32(run.best), i32(run.size), i32(run.stroke - run.best))
  var pairs = [Total(0); edge_lanes]
  for k in 0..edge_lanes { pairs[k] = min(max(edges[k] - from, 0), size) }
  prove every k in 0..edge_lanes {
    before_zone(done + run.pairs(), points, k)
      == (pairs_before[k] + pairs[k], drift_before[k] + pairs[k] * drift)
  } by {
    run_before_zone(done, run, points, k, run.size)
  }

  for k in 0..edge_lanes { pairs_before[k] += pairs[k] }
  for k in 0..edge_lanes { drift_before[k] += pairs[k] * drift }
}

// What `measure` gives for the path that pairs each point with the same point of the other curve.
pub simd fn measure_unwarped(curves: Grid, gain: F64, best_peak: F64) -> [Zone; zone_count] {
  spec whole = unwarped_path(curves.points)
  claim are_along(result, curves, gain, whole, best_peak)
  claim every zone in result { zone.drift == 0.0 }

  edges = first_points(curves.points)
  (best, stroke) = (curves.best.forces, curves.stroke.forces)
  forces = add_up(edges, curves.points, proof_only(excess_along(curves, gain, whole)), at => {
    var row = [0.0; lanes]
    for k in 0..lanes { row[k] = gain * stroke[at + k] - best[at + k] }
    row
  })

  measured = as_zones(forces, gaps(edges), best_peak, [0.0; zone_lanes])
  prove every zone in 0..zone_count {
    identical(measured[zone], zone_along(curves, gain, whole, best_peak, zone))
  } by {
    unwarped_zone(curves, gain, best_peak, zone)
  }

  measured
}

inline fn first_points(points: PointCount) -> [Total; edge_lanes] {
  claim are_edges(result, points)

  var edges = [Total(0); edge_lanes]
  for k in 0..edge_lanes {
    edges[k] = Total(i32((u32(k) * u32(points) + zone_count - 1) / zone_count))
  }

  edges
}

// Turns the total before each zone into the total within it.
inline fn gaps(before: [Total; edge_lanes]) -> [F64; zone_lanes] {
  claim every k in 0..zone_lanes { identical(result[k], F64(before[k + 1] - before[k])) }

  var within = [i32(0); zone_lanes], wide = [0.0; zone_lanes]
  for k in 0..zone_lanes { within[k] = before[k + 1] - before[k] }
  for k in 0..zone_lanes { wide[k] = F64(within[k]) }
  wide
}

// Adds up each zone's values in order, since another order would round differently. A square of
// values is turned so that each zone has a lane, and then eight zones are added up side by side.
inline fn add_up(
  firsts: [Total; edge_lanes],
  count: Size,
  values: ProofOnly<List<F64>>,
  values_from: fn(Size) -> [F64; lanes],
) -> [F64; zone_lanes] {
  proved require values.size == count
    and count <= 2 * max_samples
    and every zone in 0..zone_count + 1 { firsts[zone] <= count }
  proved require every first in firsts { first >= 0 }
  proved require every at in 0..count, k in 0..lanes {
    at + k >= count or identical(values_from(at)[k], values[at + k])
  }

  claim every zone in 0..zone_count {
    identical(result[zone], total_of(values, firsts[zone], firsts[zone + 1]))
  }

  var longest = 0
  for zone in 0..zone_count {
    invariant 0 <= longest <= 2 * max_samples
      and every other in 0..zone { firsts[other + 1] - firsts[other] <= longest }

    longest = max(longest, firsts[zone + 1] - firsts[zone])
  }

  var all = [0.0; zone_lanes]
  for done in 0..longest by lanes {
    // Each zone has its first `done` values so far. Without this the proof is far slower.
    invariant every zone in 0..zone_count {
      is_added(all[zone], values, firsts[zone], firsts[zone + 1], done)
    }

    for group in 0..groups {
      invariant every zone in 0..zone_count {
        is_added(
          all[zone],
          values,
          firsts[zone],
          firsts[zone + 1],
          if zone < group * lanes { done + lanes } else { done },
        )
      }

      var rows = [[0.0; lanes]; lanes], left = [0; lanes], totals = [0.0; lanes]
      for k in 0..lanes {
        // A row has the next values of one zone.
        invariant every row in 0..k {
          identical(rows[row], values_from(min(firsts[group * lanes + row] + done, count)))
        }

        rows[k] = values_from(min(firsts[group * lanes + k] + done, count))
      }

      for k in 0..lanes {
        left[k] = Int(firsts[group * lanes + k + 1]) - firsts[group * lanes + k] - done
      }

      for k in 0..lanes { totals[k] = all[group * lanes + k] }
      spec earlier = totals
      add_square(edit totals, rows, left)
      for k in 0..lanes { all[group * lanes + k] = totals[k] }
      prove every zone in group * lanes..min(zone_count, group * lanes + lanes) {
        is_added(all[zone], values, firsts[zone], firsts[zone + 1], done + lanes)
      } by {
        k = zone - group * lanes
        one_more_row(earlier[k], rows[k], values, firsts[zone], firsts[zone + 1], done)
      }
    }
  }

  all
}

// Adds each row's values to its total, but no more than it has left.
inline fn add_square(edit totals: [F64; lanes], rows: [[F64; lanes]; lanes], left: [Int; lanes]) {
  claim every k in 0..lanes {
    identical(totals[k], with_row((old totals)[k], rows[k], min(left[k], lanes)))
  }

  for step in 0..lanes {
    invariant every k in 0..lanes {
      identical(totals[k], with_row((old totals)[k], rows[k], min(left[k], step)))
    }

    var column = [0.0; lanes]
    for k in 0..lanes { column[k] = rows[k][step] }
    for k in 0..lanes {
      totals[k] = if left[k] > step { totals[k] + column[k] } else { totals[k] }
    }
  }
}

inline fn as_zones(
  forces: [F64; zone_lanes],
  pairs: [F64; zone_lanes],
  best_peak: F64,
  mean_drifts: [F64; zone_lanes],
) -> [Zone; zone_count] {
  claim every k in 0..zone_count {
    identical(result[k], Zone {
      force: 100.0 * forces[k] / (pairs[k] * best_peak),
      drift: mean_drifts[k],
    })
  }

  var mean_forces = [0.0; zone_lanes]
  for k in 0..zone_lanes { mean_forces[k] = 100.0 * forces[k] / (pairs[k] * best_peak) }

  var zones = [Zone { force: 0.0, drift: 0.0 }; zone_count]
  for k in 0..zone_count {
    zones[k] = Zone { force: mean_forces[k], drift: mean_drifts[k] }
  }

  zones
}
