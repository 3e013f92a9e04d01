// Which points of two curves are compared with each other. Matching chooses that, and then the
// stroke can be measured along those pairs at any effort.
import ../dtw/alignment { Pair }
import ../dtw/runs { Path, pairs_in }
import ./grid { Grid, PointCount, unwarped_path }
import ./zones { Zone, zone_count }

// Unless `is_warped` is set, each point is compared with the same one of the other curve. Then
// `warped` means nothing, and is only kept so that a session needn't make its list again.
pub data Pairing { is_warped: Bool = false, warped: Path = Path {} }

pub spec fn Pairing.spans(self, points: PointCount) -> Bool {
  not @is_warped or @warped.spans(points)
}

pub spec fn Pairing.path(self, points: PointCount) -> [Pair] {
  if @is_warped { pairs_in(@warped.runs) } else { unwarped_path(points) }
}

// The stroke's zones, once its forces are multiplied by the gain.
pub fn Pairing.measure(
  self,
  curves: Grid,
  gain: F64,
  best_peak: F64,
  edit room: List<F64>,
) -> [Zone; zone_count] {
  proved require @spans(curves.points)
  claim zones.is_on_grid(@path(curves.points), curves.points)
  claim identical(result, zones.all_along(curves, gain, @path(curves.points), best_peak))

  if @is_warped {
    zones.measure(curves, gain, @warped, best_peak, edit room)
  } else {
    zones.measure_unwarped(curves, gain, best_peak)
  }
}

// The best's level in a zone is its mean force over the pairs there, in percent of its peak.
pub inline fn Pairing.best_levels(
  self,
  curves: Grid,
  best_peak: F64,
  edit room: List<F64>,
) -> [F64; zone_count] {
  proved require @spans(curves.points)
  claim zones.is_on_grid(@path(curves.points), curves.points)
  claim identical(result, best_levels_along(curves, @path(curves.points), best_peak))

  shortfalls(@measure(curves, without_force, best_peak, edit room))
}

// At this gain a stroke has no force, so it falls short of the best by just the best's own level.
// That lets the vector code for zones find the levels too.
const without_force = 0.0

inline fn shortfalls(measured: [Zone; zone_count]) -> [F64; zone_count] {
  var amounts = [0.0; zone_count]
  for k in 0..zone_count { amounts[k] = -measured[k].force }
  amounts
}

// The gain is written out here, so that a slip in the constant can't change the claims too.
pub spec fn best_levels_along(curves: Grid, path: [Pair], best_peak: F64) -> [F64; zone_count] {
  require zones.is_on_grid(path, curves.points)

  shortfalls(zones.all_along(curves, 0.0, path, best_peak))
}
