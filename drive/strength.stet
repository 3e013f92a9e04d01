// Estimates how many times as strong as the best a stroke is.
import masks
import ../dtw/alignment { max_samples }
import ../dtw/scratch { make_room }
import ./grid { Grid, min_points, padding }
import ./grid_curve { curve_of, rough_error }

part proofs/median

// How many times as strong as the best the stroke is, whatever its timing. A change to the top
// misleads the peaks, and a change of rhythm the totals, so it's only as far from 1 as both say.
// The peaks are those that are held, or one tall sample could deny a real change of strength.
pub fn overall(curves: Grid, edit best_totals: Totals, best: ProofOnly<List<i16>>) -> F64 {
  proved require best_totals.are_for(best) and is_stretched_from(curves, best)
  claim best_totals.are_for(best)
  claim identical(result, overall_of(curves))

  // It's between 1 and the ratio of the peaks.
  spec by_peak = curves.stroke.held / curves.best.held
  claim if by_peak == 0.0 { result == 1.0 }
  claim if by_peak >= 1.0 { 1.0 <= result <= by_peak }
  claim if 0.0 < by_peak <= 1.0 { by_peak <= result <= 1.0 }

  rough_overall(curves) else exact_overall(curves, best_totals.get(curves, best))
}

pub spec fn overall_of(curves: Grid) -> F64 {
  rough_overall(curves) else exact_overall(curves, curves.best.total(curves.points))
}

// The totals' last bits only matter if it's their ratio that's chosen, and then this gives none.
inline fn rough_overall(curves: Grid) -> F64? {
  by_peak = curves.stroke.held / curves.best.held

  // A stroke with no force is the same at any scale.
  if by_peak == 0.0 { return 1.0 }

  rough = curves.stroke.rough_total / curves.best.rough_total
  low = between_one_and(rough * (1.0 - rough_error), by_peak)
  if low == between_one_and(rough * (1.0 + rough_error), by_peak) { low } else { none }
}

inline fn exact_overall(curves: Grid, best_total: F64) -> F64 {
  between_one_and(
    curves.stroke.total(curves.points) / best_total,
    curves.stroke.held / curves.best.held,
  )
}

fn between_one_and(limit: F64, value: F64) -> F64 {
  claim if value >= 1.0 { 1.0 <= result <= value }
  claim if value <= 1.0 { value <= result <= 1.0 }

  value.clamp(min(1.0, limit), max(1.0, limit))
}

// The best's total for each number of points from the fewest, or 0 if it hasn't been needed.
pub data Totals { known: List<F64> = [] }

// No total is stale.
pub spec fn Totals.are_for(self, best: [i16]) -> Bool {
  every at, total in @known {
    points = min_points + at
    total == 0.0
      or (1 <= best.size <= points <= max_samples
        and identical(total, curve_of(best, points).total(points)))
  }
}

pub spec fn is_stretched_from(curves: Grid, best: [i16]) -> Bool {
  1 <= best.size <= curves.points and identical(curves.best, curve_of(best, curves.points))
}

fn Totals.get(edit self, curves: Grid, best: ProofOnly<List<i16>>) -> F64 {
  proved require @are_for(best) and is_stretched_from(curves, best)
  claim @are_for(best) and identical(result, curves.best.total(curves.points))

  make_room(edit @known, curves.points - min_points + 1, 0.0)
  edit total = @known[curves.points - min_points]
  if total == 0.0 { total = curves.best.total(curves.points) }
  total
}

// The stroke's ratios to the best at the points before `end`. Forces near zero are left out, since
// their ratio is mostly noise.
pub spec fn ratios(curves: Grid, best_peak: F64, end: Int) -> [F64] {
  require end <= curves.points + padding
  decreases max(end, 0)

  if end <= 0 { return [] }
  (best, stroke) = (curves.best.forces[end - 1], curves.stroke.forces[end - 1])
  earlier = ratios(curves, best_peak, end - 1)
  if best > 0.1 * best_peak and stroke > 0.0 { earlier + [stroke / best] } else { earlier }
}

// A sort would put this value at that position.
pub spec fn is_at(values: [F64], position: Int, value: F64) -> Bool {
  values.count(other => other < value) <= position < values.count(other => other <= value)
}

pub spec fn median_of(values: [F64]) -> F64? {
  at = try values.find_where(value => is_at(values, values.size / 2, value))
  values[at]
}

// The strength of a stroke that has the best's rhythm, which a short stretch doesn't affect. The
// answer is exact whatever the guess, but is only quick to find within a quarter of it.
pub simd fn median_ratio(curves: Grid, best_peak: F64, guess: F64, edit room: List<i16>) -> F64? {
  proved require curves.is_bounded() and 1.0 <= best_peak <= 4e4
  spec all = ratios(curves, best_peak, curves.points)
  claim (result is none) == (all.size == 0)
  claim identical(result, median_of(all))

  (best, stroke) = (curves.best.forces, curves.stroke.forces)

  // A guess that's absurd only has to give keys that are in order.
  scale = 2.0 * F64(key_count) / guess
  keys_per_ratio = F32(if 1e-9 <= scale <= 1e18 { scale } else { 1.0 })
  make_room(edit room, curves.points + lanes, 0)
  edit keys = room[..curves.points.round_up(lanes)]
  count = find_keys(best, stroke, 0.1 * best_peak, keys_per_ratio, edit keys)
  spec ranking = Ranking { keys, best, stroke }
  proof keys_are_in_order(ranking, curves, best_peak, keys_per_ratio)
  if count == 0 { return none }
  middle = count / 2
  key = nth_key(keys, middle)

  // Rounding can have swapped ratios whose keys are neighbors, so those are ranked exactly.
  var near = List<F64>()
  rank = middle - gather(keys, best, stroke, key, edit near)
  proof counts_add_up(ranking, key - 1, key + 2, keys.size)
  median = nth_ratio(edit near, rank)
  proof is_the_median(ranking, key, middle, median)
  median
}

// There's seldom more than a few to sort.
inline fn nth_ratio(edit near: List<F64>, rank: Int) -> F64 {
  require 0 <= rank < near.size
  proved require every ratio in near { ratio >= 0.0 }
  claim is_at(old near, rank, result) and any ratio in old near { identical(ratio, result) }

  if near.size > 1 { near.sort() }
  prove every low in 0..near.size, high in low..near.size { near[low] <= near[high] }
  proof sorted_is_at(near, rank)
  near[rank]
}

// Returns how many points have a key.
inline fn find_keys(
  best: [F64],
  stroke: [F64],
  least_force: F64,
  keys_per_ratio: F32,
  edit keys: [i16],
) -> Int {
  require keys.size % lanes == 0, keys.size <= best.size, keys.size <= stroke.size
  claim every point in 0..keys.size {
    keys[point] == key_at(best[point], stroke[point], least_force, keys_per_ratio)
  }

  claim result == under(keys, key_count, keys.size)

  var count = 0
  for block in 0..keys.size / 16 {
    invariant every point in 0..16 * block {
      keys[point] == key_at(best[point], stroke[point], least_force, keys_per_ratio)
    }

    invariant count == under(keys, key_count, 16 * block)

    at = 16 * block
    counted = masks.bitmask_x16(k => best[at + k] > least_force)
      & masks.bitmask_x16(k => stroke[at + k] > 0.0)
    count += counted.count_ones()
    var row = [no_key; 16]
    for k in 0..16 {
      place = (F32(stroke[at + k]) / F32(best[at + k])) * keys_per_ratio - 1.5 * F32(key_count)
      row[k] = i16(place.to_int_clamped(0, key_count - 1))
    }

    spec earlier = keys
    for k in 0..16 {
      keys[at + k] = if (counted & (u16(1) << k)) != 0 { row[k] } else { no_key }
    }

    prove every k in 0..16 {
      keys[at + k] == key_at(best[at + k], stroke[at + k], least_force, keys_per_ratio)
        and has_bit(counted, k) == (keys[at + k] < key_count)
    } by {
      unfold key_at(best[at + k], stroke[at + k], least_force, keys_per_ratio)
    }

    prove keys[..at] == earlier[..at]
    proof ones_are_counted(keys, key_count, at, counted, 16)
  }

  count
}

// Lists the ratios whose keys are within one of `key`, and returns how many have a lower one.
inline fn gather(keys: [i16], best: [F64], stroke: [F64], key: Key, edit near: List<F64>) -> Int {
  require keys.size % lanes == 0, keys.size <= best.size, keys.size <= stroke.size
  proved require near.is_empty()
  spec ranking = Ranking { keys, best, stroke }
  claim identical(near, ranking.within(key - 1, key + 2, keys.size))
  claim result == under(keys, key - 1, keys.size)

  var lower = 0
  for block in 0..keys.size / lanes {
    invariant identical(near, ranking.within(key - 1, key + 2, lanes * block))
    invariant lower == under(keys, key - 1, lanes * block)

    at = lanes * block
    below = mask_below(keys, at, key - 1)
    up_to = mask_below(keys, at, key + 2)
    var found = u64(up_to ^ below)
    lower += below.count_ones()
    prove every k in 0..64 {
      has_bit(found, k) == (k < lanes and key - 1 <= keys[at + k] < key + 2)
    } by {
      bit_of_either(up_to, below, k)
    }

    spec var from = 0
    while found != 0 {
      invariant 0 <= from <= lanes and identical(near, ranking.within(key - 1, key + 2, at + from))
      invariant every k in 0..64 {
        has_bit(found, k) == (from <= k < lanes and key - 1 <= keys[at + k] < key + 2)
      }

      decreases found

      point = at + masks.first_set_bit(found)
      prove every other in at + from..point { not (key - 1 <= keys[other] < key + 2) } by {
        prove not has_bit(found, other - at)
      }

      proof none_within(ranking, key - 1, key + 2, at + from, point)
      near.push(stroke[point] / best[point])
      found = masks.clear_first_set_bit(found)
      spec from = point - at + 1
    }

    prove every other in at + from..at + lanes { not (key - 1 <= keys[other] < key + 2) } by {
      prove not has_bit(found, other - at)
    }

    proof none_within(ranking, key - 1, key + 2, at + from, at + lanes)
  }

  lower
}

// The keys of a block that are below a limit.
inline fn mask_below(keys: [i16], at: Size, limit: i16) -> u32 {
  require at + lanes <= keys.size
  claim every k in 0..64 { has_bit(result, k) == (k < lanes and keys[at + k] < limit) }
  claim under(keys, limit, at + lanes) == under(keys, limit, at) + result.count_ones()

  mask = masks.bitmask_x32(k => keys[at + k] < limit)
  proof ones_are_counted(keys, limit, at, mask, lanes)
  mask
}

const lanes = padding

// A key is a rough ratio in 14 bits, for ranking many ratios at once. Those that are too small or
// too large share the first key or the last. A point that's left out comes after them all.
const key_bits = 14
const key_count = 1 << key_bits
const no_key = i16.max_value()

type Key = i16 where 0 <= it < key_count

// Returns the key that a sort would put at a position, by finding two of its bits at a time.
inline fn nth_key(keys: [i16], position: Int) -> Key {
  require keys.size % lanes == 0
  proved require 0 <= position < under(keys, key_count, keys.size)
    and every other in keys { other >= 0 }
  claim under(keys, result, keys.size) <= position < under(keys, result + 1, keys.size)

  var key: Key = 0
  for shift in reverse 0..key_bits / 2 {
    invariant key + (1 << (2 * shift)) <= key_count
    invariant under(keys, key, keys.size)
      <= position
      < under(keys, key + (1 << (2 * shift)), keys.size)

    step = i16(1 << (2 * shift))
    (first, second, third) = (key + step, key + 2 * step, key + 3 * step)
    var below_first = 0, below_second = 0, below_third = 0
    for block in 0..keys.size / lanes {
      invariant below_first == under(keys, first, lanes * block)
      invariant below_second == under(keys, second, lanes * block)
      invariant below_third == under(keys, third, lanes * block)

      below_first += mask_below(keys, lanes * block, first).count_ones()
      below_second += mask_below(keys, lanes * block, second).count_ones()
      below_third += mask_below(keys, lanes * block, third).count_ones()
    }

    passed =
      Int(below_first <= position) + Int(below_second <= position) + Int(below_third <= position)
    key += i16(passed * step)
  }

  key
}
