// Estimates how many times as strong as the best a stroke is.
import masks
import sorted
import ../dtw/alignment { max_samples }
import ../dtw/scratch { make_room }
import ./grid { Grid, min_points, padding }

// How many times as strong as the best the stroke is, whatever its timing. A change to the top
// misleads the peaks, and a change of rhythm the totals, so it's only as far from 1 as both say.
pub fn overall(curves: Grid, edit best_totals: Totals, best: ProofOnly<List<i16>>) -> F64 {
  proved require best_totals.are_for(best) and is_stretched_from(curves, best)
  claim best_totals.are_for(best)
  claim identical(result, overall_of(curves))

  // It's between 1 and the ratio of the peaks.
  spec by_peak = curves.stroke.height / curves.best.height
  claim if by_peak == 0.0 { result == 1.0 }
  claim if by_peak >= 1.0 { 1.0 <= result <= by_peak }
  claim if 0.0 < by_peak <= 1.0 { by_peak <= result <= 1.0 }

  rough_overall(curves) else exact_overall(curves, best_totals.get(curves, best))
}

pub spec fn overall_of(curves: Grid) -> F64 {
  rough_overall(curves) else exact_overall(curves, curves.best.total(curves.points))
}

// The totals' last bits only matter if it's their ratio that's chosen, and then this gives none.
inline fn rough_overall(curves: Grid) -> F64? {
  by_peak = curves.stroke.height / curves.best.height

  // A stroke with no force is the same at any scale.
  if by_peak == 0.0 { return 1.0 }

  rough = curves.stroke.rough_total / curves.best.rough_total
  low = between_one_and(rough * (1.0 - grid.rough_error), by_peak)
  if low == between_one_and(rough * (1.0 + grid.rough_error), by_peak) { low } else { none }
}

inline fn exact_overall(curves: Grid, best_total: F64) -> F64 {
  between_one_and(
    curves.stroke.total(curves.points) / best_total,
    curves.stroke.height / curves.best.height,
  )
}

fn between_one_and(limit: F64, value: F64) -> F64 {
  claim if value >= 1.0 { 1.0 <= result <= value }
  claim if value <= 1.0 { value <= result <= 1.0 }

  value.clamp(min(1.0, limit), max(1.0, limit))
}

// The best's total for each number of points from the fewest, or 0 if it hasn't been needed.
pub data Totals { known: List<F64> = [] }

// No total is stale.
pub spec fn Totals.are_for(self, best: [i16]) -> Bool {
  every at, total in @known {
    points = min_points + at
    total == 0.0
      or (1 <= best.size <= points <= max_samples
        and identical(total, grid.curve_of(best, points).total(points)))
  }
}

pub spec fn is_stretched_from(curves: Grid, best: [i16]) -> Bool {
  1 <= best.size <= curves.points and identical(curves.best, grid.curve_of(best, curves.points))
}

fn Totals.get(edit self, curves: Grid, best: ProofOnly<List<i16>>) -> F64 {
  proved require @are_for(best) and is_stretched_from(curves, best)
  claim @are_for(best) and identical(result, curves.best.total(curves.points))

  make_room(edit @known, curves.points - min_points + 1, 0.0)
  edit total = @known[curves.points - min_points]
  if total == 0.0 { total = curves.best.total(curves.points) }
  total
}

// The strength of a stroke that has the best's rhythm, which a short stretch doesn't affect. Forces
// near zero are left out, since their ratio is mostly noise. The answer is exact whatever the
// guess, but is only quick to find within a quarter of it.
pub simd fn median_ratio(curves: Grid, best_peak: F64, guess: F64, edit room: List<i16>) -> F64? {
  (best, stroke) = (curves.best.forces, curves.stroke.forces)
  least_force = 0.1 * best_peak
  keys_per_ratio = F32(2.0 * F64(key_count) / guess)
  make_room(edit room, curves.points + lanes, 0)
  edit keys = room[..curves.points.round_up(lanes)]
  var count = 0
  for at in 0..keys.size by 16 {
    counted = masks.bitmask_x16(k => best[at + k] > least_force)
      & masks.bitmask_x16(k => stroke[at + k] > 0.0)
    count += counted.count_ones()
    var row = [no_key; 16]
    for k in 0..16 {
      place = (F32(stroke[at + k]) / F32(best[at + k])) * keys_per_ratio - 1.5 * F32(key_count)
      row[k] = i16(place.to_int_clamped(0, key_count - 1))
    }

    for k in 0..16 {
      keys[at + k] = if (counted & (u16(1) << k)) != 0 { row[k] } else { no_key }
    }
  }

  if count == 0 { return none }
  middle = count / 2
  key = nth_key(keys, middle)

  // Rounding can have swapped ratios whose keys are neighbors, so those are ranked exactly.
  var near = List<F64>(), rank = middle
  for at in 0..keys.size by lanes {
    below = masks.bitmask_x32(k => keys[at + k] < key - 1)
    var found = u64(masks.bitmask_x32(k => keys[at + k] <= key + 1) ^ below)
    rank -= below.count_ones()
    while found != 0 {
      point = at + masks.first_set_bit(found)
      near.push(stroke[point] / best[point])
      found = masks.clear_first_set_bit(found)
    }
  }

  if near.size > 1 { sorted.select_nth(edit near, rank, (a, b) => a < b) }
  near[rank]
}

const lanes = padding

// A key is a rough ratio in 14 bits, for ranking many ratios at once. Those that are too small or
// too large share the first key or the last. A point that's left out comes after them all.
const key_bits = 14
const key_count = 1 << key_bits
const no_key = i16.max_value()

type Key = i16 where 0 <= it < key_count

// Returns the key that a sort would put at a position, by finding two of its bits at a time.
inline fn nth_key(keys: [i16], position: Int) -> Key {
  require keys.size % lanes == 0

  var key: Key = 0
  for shift in reverse 0..key_bits / 2 {
    step = i16(1 << (2 * shift))
    (first, second, third) = (key + step, key + 2 * step, key + 3 * step)
    var below_first = 0, below_second = 0, below_third = 0
    for at in 0..keys.size by lanes {
      below_first += masks.bitmask_x32(k => keys[at + k] < first).count_ones()
      below_second += masks.bitmask_x32(k => keys[at + k] < second).count_ones()
      below_third += masks.bitmask_x32(k => keys[at + k] < third).count_ones()
    }

    passed =
      Int(below_first <= position) + Int(below_second <= position) + Int(below_third <= position)
    key += i16(passed * step)
  }

  key
}
