// On a slope, harder and earlier can be the very same curve. The rule here calls it force if the
// stroke agrees with the best over most of the drive, and differs in one direction in the rest.
part of matching

// How far apart two strokes can be and still agree, in percent of the best's peak. A single point
// has more of a sensor's noise than a zone's mean does.
const point_noise = 3.0
const zone_noise = 2.0

// The most zones that a stretch can cover at the stroke's own effort. With more, a rise that's
// really late would pass for a weak one.
const longest_stretch = 8

// How far a peak has to move for that to matter, in percent of the drive.
const least_move = 3

const lanes = 16

// A caller who makes warping free has asked for it all to be called timing.
fn calls_it_force(
  curves: Grid,
  unwarped: [Zone; zone_count],
  best_peak: F64,
  warp_penalty: Percent,
) -> Bool {
  proved require curves.is_bounded() and 1.0 <= best_peak <= 4e4
  proved require zones.are_along(unwarped, curves, 1.0, unwarped_path(curves.points), best_peak)
  claim result == is_force(curves, best_peak, warp_penalty)

  if warp_penalty == 0 { return false }
  if is_only_harder_or_softer(unwarped)
      and 2 * points_apart(curves, point_noise * best_peak) < curves.points
      and not has_only_moved(curves) {
    return true
  }

  levels = zones.best_levels(zones.measure_unwarped(curves, 0.0, best_peak))
  is_one_stretch(levels, unwarped, curves.stroke.held / curves.best.held)
}

// Whether the stroke is just the best with its peak moved. It is if it agrees, and far better than
// before, once each side of its peak has the best's length and height.
fn has_only_moved(curves: Grid) -> Bool {
  (best, stroke) = (curves.best.forces[..curves.points], curves.stroke.forces[..curves.points])
  from = best.find_where(force => force == curves.best.peak) else return false
  to = stroke.find_where(force => force == curves.stroke.peak) else return false
  if 100 * (to - from).abs() <= least_move * curves.points { return false }

  gain = best[from] / stroke[to]
  last = curves.points - 1
  var before = 0.0, after = 0.0
  for at, force in best {
    same = if at < from {
      to - in_proportion(from - at, from, to)
    } else {
      to + in_proportion(at - from, last - from, last - to)
    }

    before += (stroke[at] - force).abs()
    after += (gain * stroke[same] - force).abs()
  }

  100.0 * after <= zone_noise * best[from] * F64(curves.points) and 6.0 * after < before
}

// How far along another length a place is, to the nearest point.
inline fn in_proportion(place: Int, length: Int, other: Int) -> Int {
  require 0 <= place <= length < max_samples, 0 <= other < max_samples
  claim 0 <= result <= other

  if length == 0 { 0 } else { (place * other + length / 2) / length }
}

// Whether a stroke is the best's shape but for one stretch, once it's scaled to an effort of 100.
// The zones are unwarped, and `by_peak` is the stroke's peak over the best's.
fn is_one_stretch(levels: [F64; zone_count], unwarped: [Zone; zone_count], by_peak: F64) -> Bool {
  effort = technique.effort_percent(levels, unwarped)
  if effort == 0.0 { return false }

  gain = 100.0 / effort
  var harder = [0.0; zone_count], softer = [0.0; zone_count]
  for at in 0..zone_count {
    harder[at] = gain * (levels[at] + unwarped[at].force) - levels[at]
  }

  for at in 0..zone_count { softer[at] = -harder[at] }
  keeps_the_peak = 100.0 * (gain * by_peak - 1.0).abs() <= zone_noise
  goes_one_way(harder, levels, keeps_the_peak) or goes_one_way(softer, levels, keeps_the_peak)
}

// Each zone's excess is above zero if it differs in the direction that's being tried.
fn goes_one_way(
  excess: [F64; zone_count],
  levels: [F64; zone_count],
  keeps_the_peak: Bool,
) -> Bool {
  if excess.count(amount => amount > zone_noise) > longest_stretch { return false }

  // Timing takes from one place about what it adds to another.
  along = excess.sum(amount => max(amount, 0.0))
  against = excess.sum(amount => max(-amount, 0.0))

  if keeps_off_the_ends(excess, levels) { return 3.0 * against <= along }

  // At an end, timing is easier to mistake. A late start is weak there, and only a little harder
  // later. And if a sharp peak moves, its longer side is a multiple of the best's, which passes for
  // effort, so the rest looks like a stretch that runs from an end over the peak.
  8.0 * against <= along and keeps_the_peak
}

// The ends are the first two and the last two zones where the best pulls, and any beyond them.
// Forces are small there, so less of a difference counts.
fn keeps_off_the_ends(excess: [F64; zone_count], levels: [F64; zone_count]) -> Bool {
  first = levels.find_where(level => level > zone_noise) else return false
  last = levels.find_last_where(level => level > zone_noise) else return false
  for at, amount in excess {
    if amount > zone_noise / 2.0 and (at < first + 2 or at > last - 2) { return false }
  }

  true
}

// A peak that has moved is softer on one side and harder on the other.
fn is_only_harder_or_softer(measured: [Zone; zone_count]) -> Bool {
  claim result
    == (measured.any(zone => zone.force > zone_noise)
      != measured.any(zone => zone.force < -zone_noise))

  var is_harder = false, is_softer = false
  for zone in measured {
    is_harder |= zone.force > zone_noise
    is_softer |= zone.force < -zone_noise
  }

  is_harder != is_softer
}

// Counts the points where 100 times the difference in force is over a limit. The padding isn't.
simd fn points_apart(curves: Grid, limit: F64) -> Size {
  proved require curves.is_bounded() and limit >= 0.0
  claim result == count_apart(curves, limit, curves.points) and result <= curves.points

  (best, stroke) = (curves.best.forces, curves.stroke.forces)
  var count = 0
  for block in 0..curves.points.ceil_div(lanes) {
    invariant count == count_apart(curves, limit, lanes * block)

    at = lanes * block
    apart = masks.bitmask_x16(k => 100.0 * (stroke[at + k] - best[at + k]).abs() > limit)
    prove every k in 0..lanes + 1 {
      count_apart(curves, limit, at + k) + (u64(apart) >> k).count_ones()
        == count + u64(apart).count_ones()
    } by {
      if k > 0 { strength.one_more_bit(apart, k - 1) }
    }

    count += apart.count_ones()
  }

  prove every end in curves.points..curves.points + padding {
    count_apart(curves, limit, end) == count_apart(curves, limit, curves.points)
  }

  count
}
