// Measures how a stroke differs from the best one in each twentieth of the drive.
import ../dtw/alignment { Pair }

pub const zone_count = 20

// Zones are positions in the best stroke. Both numbers are means over the zone's aligned pairs.
pub data Zone {
  // How much harder the stroke pulled, in percent of the best stroke's peak. Negative is weaker.
  force: F64,
  // How much later in its own drive the stroke got here, in percent of the drive. Negative is
  // earlier.
  drift: F64,
}

type Totals { pairs: Int = 0, force: F64 = 0.0, drift: Int = 0 }

// The curves are on the same grid, and the path covers them, so no zone is empty.
pub fn measure(best: [F64], stroke: [F64], path: [Pair], best_peak: F64) -> [Zone; zone_count] {
  require best.size >= zone_count, stroke.size == best.size

  var totals = [Totals {}; zone_count]
  for pair in path {
    edit total = totals[pair.best * zone_count / best.size]
    total.pairs += 1
    total.force += stroke[pair.stroke] - best[pair.best]
    total.drift += pair.stroke - pair.best
  }

  var zones = [Zone { force: 0.0, drift: 0.0 }; zone_count]
  for at, total in totals {
    zones[at] = Zone {
      force: 100.0 * total.force / (F64(total.pairs) * best_peak),
      drift: 100.0 * F64(total.drift) / F64(total.pairs * (best.size - 1)),
    }
  }

  zones
}
