// Measures how a stroke differs from the best one in each twentieth of the drive.
import ../dtw/alignment { max_samples }
import ../dtw/runs { Path, longest_run }
import ../dtw/scratch { make_room }
import ./grid { Grid, PointCount }

pub const zone_count = 20

// Zones are positions in the best stroke. Both numbers are means over the zone's aligned pairs.
pub data Zone {
  // How much harder the stroke pulled, in percent of the best stroke's peak. Negative is weaker.
  force: F64,
  // How much later in its own drive the stroke got here, in percent of the drive. Negative is
  // earlier.
  drift: F64,
}

// A lane for each zone, in whole vectors. What the lanes after the last zone find isn't used.
const lanes = 8
const groups = 3
const zone_lanes = groups * lanes

type Count = Int where 0 <= it <= 2 * max_samples

// The curves are on the same grid, and the path covers them, so no zone is empty.
pub simd fn measure(
  curves: Grid,
  path: Path,
  best_peak: F64,
  edit room: List<F64>,
) -> [Zone; zone_count] {
  edges = first_points(curves.points)
  (best_forces, stroke_forces) = (curves.best.forces, curves.stroke.forces)
  make_room(edit room, path.pairs + longest_run, 0.0)
  edit excess = room[..]

  // The pairs before each zone, and their total drift. They're whole numbers, so they're exact.
  var pairs_before = [0.0; zone_lanes], drift_before = [0.0; zone_lanes]
  var count = 0
  for run in reverse path.runs {
    best = best_forces[run.best..run.best + longest_run]
    stroke = stroke_forces[run.stroke..run.stroke + longest_run]
    edit next = excess[count..count + longest_run]
    for k in 0..longest_run { next[k] = stroke[k] - best[k] }
    count += run.size

    (from, size, drift) = (F64(run.best), F64(run.size), F64(run.stroke - run.best))
    for k in 0..zone_lanes {
      reach = edges[k] - from
      started = if reach > 0.0 { reach } else { 0.0 }
      pairs = if started < size { started } else { size }
      pairs_before[k] += pairs
      drift_before[k] = pairs.mul_add(drift, drift_before[k])
    }
  }

  pairs = gaps(pairs_before)
  drifts = gaps(drift_before)
  forces = add_up(pairs_before, pairs, count, at => {
    var row = [0.0; lanes]
    for k in 0..lanes { row[k] = excess[at + k] }
    row
  })

  var mean_drifts = [0.0; zone_lanes]
  for k in 0..zone_lanes {
    mean_drifts[k] = 100.0 * drifts[k] / (pairs[k] * F64(curves.points - 1))
  }

  as_zones(forces, pairs, best_peak, mean_drifts)
}

// What `measure` gives for the path that pairs each point with the same point of the other curve.
pub simd fn measure_unwarped(curves: Grid, best_peak: F64) -> [Zone; zone_count] {
  edges = first_points(curves.points)
  pairs = gaps(edges)
  (best, stroke) = (curves.best.forces, curves.stroke.forces)
  forces = add_up(edges, pairs, curves.points, at => {
    var row = [0.0; lanes]
    for k in 0..lanes { row[k] = stroke[at + k] - best[at + k] }
    row
  })

  as_zones(forces, pairs, best_peak, [0.0; zone_lanes])
}

inline fn first_points(points: PointCount) -> [F64; zone_lanes] {
  var edges = [0.0; zone_lanes]
  for k in 0..zone_lanes {
    edges[k] = F64((u32(k) * u32(points) + zone_count - 1) / zone_count)
  }

  edges
}

// Turns the total before each zone into the total within it.
inline fn gaps(before: [F64; zone_lanes]) -> [F64; zone_lanes] {
  var next = [0.0; zone_lanes], within = [0.0; zone_lanes]
  for k in 0..zone_lanes { next[k] = before[min(k + 1, zone_lanes - 1)] }
  for k in 0..zone_lanes { within[k] = next[k] - before[k] }
  within
}

// Adds up each zone's values in order, since another order would round differently. A square of
// values is turned so that each zone has a lane, and then eight zones are added up side by side.
inline fn add_up(
  starts: [F64; zone_lanes],
  sizes: [F64; zone_lanes],
  count: Size,
  values_from: fn(Size) -> [F64; lanes],
) -> [F64; zone_lanes] {
  var firsts = [Count(0); zone_lanes], longest = 0
  for k in 0..zone_lanes {
    firsts[k] = starts[k].to_int(0, 2 * max_samples) else panic("a path isn't that long")
  }

  for k in 0..zone_count { longest = max(longest, firsts[k + 1] - firsts[k]) }

  var totals = [[0.0; lanes]; groups], left = [[0.0; lanes]; groups]
  for group in 0..groups {
    for k in 0..lanes { left[group][k] = sizes[group * lanes + k] }
  }

  for done in 0..longest by lanes {
    for group in 0..groups {
      var rows = [[0.0; lanes]; lanes]
      for zone in 0..lanes {
        rows[zone] = values_from(min(firsts[group * lanes + zone] + done, count))
      }

      for step in 0..lanes {
        var column = [0.0; lanes]
        for k in 0..lanes { column[k] = rows[k][step] }
        for k in 0..lanes {
          totals[group][k] = if left[group][k] > F64(step) {
            totals[group][k] + column[k]
          } else {
            totals[group][k]
          }
        }
      }

      for k in 0..lanes { left[group][k] -= F64(lanes) }
    }
  }

  var all = [0.0; zone_lanes]
  for group in 0..groups {
    for k in 0..lanes { all[group * lanes + k] = totals[group][k] }
  }

  all
}

inline fn as_zones(
  forces: [F64; zone_lanes],
  pairs: [F64; zone_lanes],
  best_peak: F64,
  mean_drifts: [F64; zone_lanes],
) -> [Zone; zone_count] {
  var mean_forces = [0.0; zone_lanes]
  for k in 0..zone_lanes { mean_forces[k] = 100.0 * forces[k] / (pairs[k] * best_peak) }

  var zones = [Zone { force: 0.0, drift: 0.0 }; zone_count]
  for k in 0..zone_count {
    zones[k] = Zone { force: mean_forces[k], drift: mean_drifts[k] }
  }

  zones
}
