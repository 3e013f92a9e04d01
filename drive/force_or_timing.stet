// On a slope, harder and earlier can be the very same curve, and the rule for force settles it. If
// a stroke agrees with the best over most of the drive, and is only harder or only softer in the
// rest, that's force, unless its peak has moved.
//
// A stroke can meet the rule in two ways, which are the columns of README.md's table:
//
//                        is_force_as_rowed           is_force_at_full_effort
//   It agrees            most_points_agree           most_zones_agree
//   It's only harder     is_only_harder_or_softer    outweighs_the_other_way
//   Its peak has moved   is_a_moved_peak             may_be_a_moved_peak
//
// If a sharp peak moves, its longer side is a multiple of the best's, and the rest can look like
// one stretch that runs from an end over the peak. Each way needs its own guard against that:
// - As rowed, the longer side only agrees at one strength. So the guard can be narrow. It looks for
//   the very shape of a moved peak, and a real stretch over the peak is still force.
// - At an effort of 100, the multiple passes for effort, so that side agrees at every strength. A
//   narrow guard would let in too many peaks that are noisy or uneven, so this one turns down any
//   stretch that reaches an end and changes the peak's height.
part of matching

// Amounts of force are in percent of the best's peak.

// How far apart two strokes can be and still agree. A single point has more of a sensor's noise
// than a zone's mean does.
const point_noise = 3.0
const zone_noise = 2.0

// As rowed, a peak has moved if it's further away than this, in percent of the drive.
const least_move = 3

// Stretching each side of it has to leave no more than this on average, and has to shrink the
// difference by more than this factor.
const most_left_over = 2.0
const least_shrinking = 6.0

// The most zones that a stretch can cover at an effort of 100. With more, a rise that's really late
// would pass for a weak one.
const longest_stretch = 8

// How many times a stretch has to outweigh what differs the other way. At an end, timing is easier
// to mistake, since a late start is weak there and only a little harder later.
const least_lead = 3.0
const least_lead_at_an_end = 8.0

// The ends are this many zones at each end of where the best pulls, and any beyond them. It pulls
// where its level is above `least_pull`. Forces are small there, so less of a difference counts.
const end_zones = 2
const least_pull = 2.0
const end_noise = 1.0

// How far a stretch that reaches an end can change the peak's height, at an effort of 100.
const most_peak_change = 2.0

// A caller who makes warping free has asked for it all to be called timing.
fn calls_it_force(
  curves: Grid,
  unwarped: [Zone; zone_count],
  best_peak: F64,
  warp_penalty: Percent,
  edit room: List<F64>,
) -> Bool {
  proved require curves.is_bounded() and 1.0 <= best_peak <= 4e4
  proved require zones.are_along(
    unwarped,
    curves,
    zones.as_rowed,
    unwarped_path(curves.points),
    best_peak,
  )
  claim result == is_force(curves, best_peak, warp_penalty)

  if warp_penalty == 0 { return false }
  if is_force_as_rowed(curves, unwarped, best_peak) { return true }

  levels = Pairing { is_warped: false }.best_levels(curves, best_peak, edit room)
  is_force_at_full_effort(levels, unwarped, curves.stroke.held / curves.best.held)
}

// The first way to meet the rule.
inline fn is_force_as_rowed(curves: Grid, unwarped: [Zone; zone_count], best_peak: F64) -> Bool {
  proved require curves.is_bounded() and 1.0 <= best_peak <= 4e4

  // The quickest test comes first.
  is_only_harder_or_softer(unwarped)
    and most_points_agree(curves, best_peak)
    and not is_a_moved_peak(curves)
}

inline fn most_points_agree(curves: Grid, best_peak: F64) -> Bool {
  proved require curves.is_bounded() and 1.0 <= best_peak <= 4e4

  2 * points_apart(curves, point_noise * best_peak) < curves.points
}

const lanes = 16

// Counts the points where 100 times the difference in force is over a limit. The padding isn't.
simd fn points_apart(curves: Grid, limit: F64) -> Size {
  proved require curves.is_bounded() and limit >= 0.0
  claim result == count_apart(curves, limit, curves.points) and result <= curves.points

  (best, stroke) = (curves.best.forces, curves.stroke.forces)
  var count = 0
  for block in 0..curves.points.ceil_div(lanes) {
    invariant count == count_apart(curves, limit, lanes * block)

    at = lanes * block
    apart = masks.bitmask_x16(k => 100.0 * (stroke[at + k] - best[at + k]).abs() > limit)
    prove every k in 0..lanes + 1 {
      count_apart(curves, limit, at + k) + (u64(apart) >> k).count_ones()
        == count + u64(apart).count_ones()
    } by {
      if k > 0 { strength.one_more_bit(apart, k - 1) }
    }

    count += apart.count_ones()
  }

  prove every end in curves.points..curves.points + padding {
    count_apart(curves, limit, end) == count_apart(curves, limit, curves.points)
  }

  count
}

// Timing is usually softer in one place and harder in another.
fn is_only_harder_or_softer(measured: [Zone; zone_count]) -> Bool {
  claim result
    == (measured.any(zone => zone.force > zone_noise)
      != measured.any(zone => zone.force < -zone_noise))

  var is_harder = false, is_softer = false
  for zone in measured {
    is_harder |= zone.force > zone_noise
    is_softer |= zone.force < -zone_noise
  }

  is_harder != is_softer
}

// Whether the stroke is just the best with its peak moved. It is if it agrees, and far better than
// before, once each side of its peak has the best's length and height.
fn is_a_moved_peak(curves: Grid) -> Bool {
  (best, stroke) = (curves.best.forces[..curves.points], curves.stroke.forces[..curves.points])
  from = best.find_where(force => force == curves.best.peak) else return false
  to = stroke.find_where(force => force == curves.stroke.peak) else return false
  if 100 * (to - from).abs() <= least_move * curves.points { return false }

  gain = best[from] / stroke[to]
  last = curves.points - 1
  var before = 0.0, after = 0.0
  for at, force in best {
    same = if at < from {
      to - in_proportion(from - at, from, to)
    } else {
      to + in_proportion(at - from, last - from, last - to)
    }

    before += (stroke[at] - force).abs()
    after += (gain * stroke[same] - force).abs()
  }

  100.0 * after <= most_left_over * best[from] * F64(curves.points)
    and least_shrinking * after < before
}

// How far along another length a place is, to the nearest point.
inline fn in_proportion(place: Int, length: Int, other: Int) -> Int {
  require 0 <= place <= length < max_samples, 0 <= other < max_samples
  claim 0 <= result <= other

  if length == 0 { 0 } else { (place * other + length / 2) / length }
}

// The second way to meet the rule. `levels` are the best's, the zones are unwarped, and `by_peak`
// is the stroke's peak over the best's.
fn is_force_at_full_effort(
  levels: [F64; zone_count],
  unwarped: [Zone; zone_count],
  by_peak: F64,
) -> Bool {
  effort = technique.effort_percent(levels, unwarped)
  if effort == 0.0 { return false }

  gain = 100.0 / effort
  var harder = [0.0; zone_count], softer = [0.0; zone_count]
  for at in 0..zone_count {
    harder[at] = gain * (levels[at] + unwarped[at].force) - levels[at]
  }

  for at in 0..zone_count { softer[at] = -harder[at] }
  peak_change = 100.0 * (gain * by_peak - 1.0).abs()
  is_one_stretch(harder, levels, peak_change) or is_one_stretch(softer, levels, peak_change)
}

// Each zone's excess is above zero if it differs in the direction that's being tried.
fn is_one_stretch(excess: [F64; zone_count], levels: [F64; zone_count], peak_change: F64) -> Bool {
  if not most_zones_agree(excess) { return false }

  is_at_an_end = reaches_an_end(excess, levels)
  outweighs_the_other_way(excess, is_at_an_end)
    and not may_be_a_moved_peak(is_at_an_end, peak_change)
}

fn most_zones_agree(excess: [F64; zone_count]) -> Bool {
  excess.count(amount => amount > zone_noise) <= longest_stretch
}

// Timing takes from one place about what it adds to another.
fn outweighs_the_other_way(excess: [F64; zone_count], is_at_an_end: Bool) -> Bool {
  along = excess.sum(amount => max(amount, 0.0))
  against = excess.sum(amount => max(-amount, 0.0))
  lead = if is_at_an_end { least_lead_at_an_end } else { least_lead }
  lead * against <= along
}

fn may_be_a_moved_peak(is_at_an_end: Bool, peak_change: F64) -> Bool {
  is_at_an_end and peak_change > most_peak_change
}

// If the best pulls nowhere, the whole drive counts as an end.
fn reaches_an_end(excess: [F64; zone_count], levels: [F64; zone_count]) -> Bool {
  first = levels.find_where(level => level > least_pull) else return true
  last = levels.find_last_where(level => level > least_pull) else return true
  for at, amount in excess {
    if amount > end_noise and (at < first + end_zones or at > last - end_zones) { return true }
  }

  false
}
