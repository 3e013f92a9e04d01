// Measures how a stroke differs from the best one in each twentieth of the drive.
import ../dtw/runs { Run, longest_run }
import ./grid { Grid }

pub const zone_count = 20

// Zones are positions in the best stroke. Both numbers are means over the zone's aligned pairs.
pub data Zone {
  // How much harder the stroke pulled, in percent of the best stroke's peak. Negative is weaker.
  force: F64,
  // How much later in its own drive the stroke got here, in percent of the drive. Negative is
  // earlier.
  drift: F64,
}

// A lane for each zone's start and for the last one's end, rounded up to whole vectors.
const edge_lanes = 24

// The curves are on the same grid, and the path covers them, so no zone is empty.
pub simd fn measure(curves: Grid, path: [Run], best_peak: F64) -> [Zone; zone_count] {
  points = curves.points
  var edges = [0.0; edge_lanes]
  for k in 0..edge_lanes { edges[k] = F64((k * points + zone_count - 1) / zone_count) }

  // The pairs before each edge, and their total drift. They're whole numbers, so they're exact.
  var pairs_before = [0.0; edge_lanes], drift_before = [0.0; edge_lanes]
  var excess = List.filled(runs.pair_count(path) + longest_run, 0.0), count = 0
  for run in path {
    best_forces = curves.best.forces[run.best..run.best + longest_run]
    stroke_forces = curves.stroke.forces[run.stroke..run.stroke + longest_run]
    edit next = excess[count..count + longest_run]
    for k in 0..longest_run { next[k] = stroke_forces[k] - best_forces[k] }
    count += run.size

    (from, size, drift) = (F64(run.best), F64(run.size), F64(run.stroke - run.best))
    for k in 0..edge_lanes {
      reach = edges[k] - from
      started = if reach > 0.0 { reach } else { 0.0 }
      pairs = if started < size { started } else { size }
      pairs_before[k] += pairs
      drift_before[k] += pairs * drift
    }
  }

  var starts = [0; edge_lanes]
  for k in 0..edge_lanes {
    starts[k] = pairs_before[k].to_int() else panic("counts are finite")
  }

  totals = add_up(excess, starts, points / zone_count)

  var zones = [Zone { force: 0.0, drift: 0.0 }; zone_count]
  for at in 0..zone_count {
    pairs = pairs_before[at + 1] - pairs_before[at]
    zones[at] = Zone {
      force: 100.0 * totals[at] / (pairs * best_peak),
      drift: 100.0 * (drift_before[at + 1] - drift_before[at]) / (pairs * F64(points - 1)),
    }
  }

  zones
}

const group = 5

// Adds up each zone's values in order. Each addition waits for the last, so several zones are done
// side by side, as far as the length that they all have.
inline fn add_up(values: [F64], starts: [Int; edge_lanes], shortest: Size) -> [F64; zone_count] {
  var totals = [0.0; zone_count]
  for first in 0..zone_count by group {
    a = values[starts[first]..][..shortest]
    b = values[starts[first + 1]..][..shortest]
    c = values[starts[first + 2]..][..shortest]
    d = values[starts[first + 3]..][..shortest]
    e = values[starts[first + 4]..][..shortest]
    var sa = 0.0, sb = 0.0, sc = 0.0, sd = 0.0, se = 0.0
    for at in 0..shortest {
      sa += a[at]
      sb += b[at]
      sc += c[at]
      sd += d[at]
      se += e[at]
    }

    totals[first] = sa
    totals[first + 1] = sb
    totals[first + 2] = sc
    totals[first + 3] = sd
    totals[first + 4] = se
  }

  for zone in 0..zone_count {
    for value in values[starts[zone] + shortest..starts[zone + 1]] { totals[zone] += value }
  }

  totals
}
