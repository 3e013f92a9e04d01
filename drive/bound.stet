// A quick lower bound on what a stroke costs with no warping, at any strength. A warped path that
// costs less than this fits better, and then there's no need to find the median.
import ../dtw/alignment { max_samples }
import ../dtw/band { Notch, max_notch }

pub const lanes = 16

// Two curves before they were rounded to notches, and what the stroke is multiplied by. They're
// exact fractions: a notch is `unit`, and the multiplier is times / over.
pub spec data Unrounded { best: List<Int>, stroke: List<Int>, unit: Int, times: Int, over: Int }

// Rounding moves a force by half a notch, and twice that is allowed for.
pub spec fn Unrounded.rounds_to(self, best: [Notch], stroke: [Notch]) -> Bool {
  @unit > 0
    and @times >= 0
    and @over > 0
    and @best.size == best.size
    and @stroke.size == best.size
    and stroke.size == best.size
    and every at in 0..best.size {
      (@best[at] - @unit * best[at]).abs() <= @unit
        and (@stroke[at] - @unit * stroke[at]).abs() <= @unit
    }
}

// The unwarped cost of the points before `end`, where a notch is unit * over.
pub spec fn Unrounded.cost(self, end: Int) -> Int {
  require end <= @best.size, end <= @stroke.size
  decreases max(end, 0)
  claim result >= 0

  if end <= 0 { return 0 }
  @cost(end - 1) + (@times * @stroke[end - 1] - @over * @best[end - 1]).abs()
}

// For any weights from -1 to 1, the unwarped cost is at least the weighted sum of stroke - best. If
// the stroke's own weighted sum isn't negative, leaving it out only lowers that, and what's left
// doesn't depend on the multiplier. So points where the stroke is higher count for it, the others
// against it, and the heavier side is weighted down until they balance.
pub simd fn least_unwarped_cost(best: [Notch], stroke: [Notch]) -> Int {
  require best.size % lanes == 0, best.size <= max_samples, stroke.size == best.size
  claim every exact: Unrounded {
    if exact.rounds_to(best, stroke) { result * exact.unit * exact.over <= exact.cost(best.size) }
  }

  (best_for, best_all) = add_up(best, best, stroke)
  (stroke_for, stroke_all) = add_up(stroke, best, stroke)
  (best_against, stroke_against) = (best_all - best_for, stroke_all - stroke_for)
  slack = best.size
  if stroke_for <= slack or stroke_against <= 0 { return 0 }

  // The weights are fractions of `whole`.
  (weight_for, weight_against, whole) = if stroke_against + slack <= stroke_for {
    (stroke_against + slack, stroke_for, stroke_for)
  } else {
    (stroke_against, stroke_for - slack, stroke_against)
  }

  bound = max(0, weight_against * best_against - weight_for * best_for) / whole - slack
  spec weights = Weights { up: weight_for, down: weight_against, whole }

  // The stroke's own weighted sum is just what rounding could take from it.
  prove weights.up * stroke_for - weights.down * stroke_against == whole * slack
  prove every exact: Unrounded {
    if exact.rounds_to(best, stroke) { bound * exact.unit * exact.over <= exact.cost(best.size) }
  } by {
    is_a_bound(exact, best, stroke, weights, bound)
  }

  bound
}

type Total = Int where -max_notch * max_samples <= it <= max_notch * max_samples

// Adds up some notches where the stroke is higher than the best, and also everywhere.
inline fn add_up(notches: [Notch], best: [Notch], stroke: [Notch]) -> (Total, Total) {
  require notches.size % lanes == 0, notches.size <= max_samples
  require best.size == notches.size, stroke.size == notches.size
  claim result.0 == total_for(notches, best, stroke, notches.size) and result.1 == notches.sum()

  var high = [i32(0); lanes], all = [i32(0); lanes]
  for block in 0..notches.size / lanes {
    invariant every k in 0..lanes {
      -max_notch * block <= high[k] <= max_notch * block
        and -max_notch * block <= all[k] <= max_notch * block
    }

    invariant high.sum() == total_for(notches, best, stroke, lanes * block)
    invariant all.sum() == notches[..lanes * block].sum()

    at = lanes * block
    var here = [i32(0); lanes], highs = [i32(0); lanes]
    for k in 0..lanes { here[k] = notches[at + k] }
    for k in 0..lanes {
      highs[k] = if i32(stroke[at + k]) > i32(best[at + k]) { here[k] } else { 0 }
    }

    prove every k in 0..lanes + 1 {
      total_for(notches, best, stroke, at + k)
          == total_for(notches, best, stroke, at) + highs[..k].sum()
        and notches[..at + k].sum() == notches[..at].sum() + here[..k].sum()
    }

    add_row(edit high, highs)
    add_row(edit all, here)
  }

  (lane_total(high), lane_total(all))
}

inline fn add_row(edit totals: [i32; lanes], row: [i32; lanes]) {
  proved require every k in 0..lanes {
    -1 << 24 <= totals[k] <= 1 << 24 and -max_notch <= row[k] <= max_notch
  }

  claim totals.sum() == (old totals).sum() + row.sum()
  claim every k in 0..lanes { totals[k] == (old totals)[k] + row[k] }

  for k in 0..lanes { totals[k] += row[k] }
}

inline fn lane_total(row: [i32; lanes]) -> Total {
  proved require every k in 0..lanes {
    -max_notch * max_samples / lanes <= row[k] <= max_notch * max_samples / lanes
  }

  claim result == row.sum()

  var total: i32 = 0
  for k in 0..lanes { total += row[k] }

  total
}

spec fn total_for(notches: [Notch], best: [Notch], stroke: [Notch], end: Int) -> Int {
  require end <= notches.size, end <= best.size, end <= stroke.size
  decreases max(end, 0)

  if end <= 0 { return 0 }
  total_for(notches, best, stroke, end - 1)
    + if stroke[end - 1] > best[end - 1] { notches[end - 1] } else { 0 }
}

spec data Weights { up: Int, down: Int, whole: Int }

spec fn Weights.total(self, notches: [Notch], best: [Notch], stroke: [Notch], end: Int) -> Int {
  require 0 <= end <= notches.size, end <= best.size, end <= stroke.size

  high = total_for(notches, best, stroke, end)
  @up * high - @down * (notches[..end].sum() - high)
}

proof fn weighted_is_less(value: Int, weight: Int, whole: Int) {
  require -whole <= weight <= whole
  claim weight * value <= whole * value.abs()
}

// A point's weighted difference, less what rounding can have changed, is within its cost.
proof fn point_is_bounded(
  exact: Unrounded,
  best: Int,
  stroke: Int,
  best_notch: Int,
  stroke_notch: Int,
  weight: Int,
  whole: Int,
) {
  spec (unit, times, over) = (exact.unit, exact.times, exact.over)

  require -whole <= weight <= whole, times >= 0, over > 0
  require (best - unit * best_notch).abs() <= unit, (stroke - unit * stroke_notch).abs() <= unit

  claim times * unit * (weight * stroke_notch - whole) - over * unit * (weight * best_notch + whole)
    <= whole * (times * stroke - over * best).abs()

  (best_error, stroke_error) = (best - unit * best_notch, unit * stroke_notch - stroke)
  weighted_is_less(times * stroke - over * best, weight, whole)
  weighted_is_less(best_error, weight, whole)
  weighted_is_less(stroke_error, weight, whole)
  scaling_keeps_order(best_error.abs(), unit, whole)
  scaling_keeps_order(stroke_error.abs(), unit, whole)
}

proof fn points_are_bounded(
  exact: Unrounded,
  best: [Notch],
  stroke: [Notch],
  weights: Weights,
  end: Int,
) {
  require exact.rounds_to(best, stroke), 0 <= end <= best.size
  require 0 <= weights.up <= weights.whole, 0 <= weights.down <= weights.whole
  decreases end
  claim exact.times * exact.unit * (weights.total(stroke, best, stroke, end) - weights.whole * end)
      - exact.over * exact.unit * (weights.total(best, best, stroke, end) + weights.whole * end)
    <= weights.whole * exact.cost(end)

  if end == 0 { return }
  at = end - 1
  weight = if stroke[at] > best[at] { weights.up } else { -weights.down }
  points_are_bounded(exact, best, stroke, weights, at)
  point_is_bounded(
    exact,
    exact.best[at],
    exact.stroke[at],
    best[at],
    stroke[at],
    weight,
    weights.whole,
  )
  prove weights.total(stroke, best, stroke, end)
    == weights.total(stroke, best, stroke, at) + weight * stroke[at]
  prove weights.total(best, best, stroke, end)
    == weights.total(best, best, stroke, at) + weight * best[at]
  prove exact.cost(end)
    == exact.cost(at) + (exact.times * exact.stroke[at] - exact.over * exact.best[at]).abs()
}

proof fn is_a_bound(
  exact: Unrounded,
  best: [Notch],
  stroke: [Notch],
  weights: Weights,
  bound: Int,
) {
  spec (size, whole) = (best.size, weights.whole)

  require exact.rounds_to(best, stroke),
    whole > 0,
    0 <= weights.up <= whole,
    0 <= weights.down <= whole
  require weights.total(stroke, best, stroke, size) == whole * size
  require bound == max(0, -weights.total(best, best, stroke, size)) / whole - size

  claim bound * exact.unit * exact.over <= exact.cost(size)

  if bound > 0 {
    points_are_bounded(exact, best, stroke, weights, size)
    gain = -weights.total(best, best, stroke, size) - whole * size
    prove bound * whole <= gain
  }
}
