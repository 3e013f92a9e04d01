// Why ranking by rough keys finds the exact median.
part of strength

spec fn key_at(best: F64, stroke: F64, least_force: F64, keys_per_ratio: F32) -> Int {
  opaque

  claim if best > least_force and stroke > 0.0 { 0 <= result < key_count } else { result == no_key }

  if not (best > least_force and stroke > 0.0) { return no_key }
  place_of(best, stroke, keys_per_ratio).to_int_clamped(0, key_count - 1)
}

spec fn place_of(best: F64, stroke: F64, keys_per_ratio: F32) -> F32 {
  (F32(stroke) / F32(best)) * keys_per_ratio - 1.5 * F32(key_count)
}

// How many of the keys before `end` are below a limit.
spec fn under(keys: [i16], limit: Int, end: Int) -> Int {
  require 0 <= end <= keys.size

  keys[..end].count(key => key < limit)
}

proof fn bit_of_either(a: u32, b: u32, k: Int) {
  require 0 <= k < 64
  claim has_bit(a ^ b, k) == (has_bit(a, k) != has_bit(b, k)) by bits
}

proof fn ones_are_counted(keys: [i16], limit: Int, at: Int, mask: u32, width: Int) {
  require 0 <= width <= 32, 0 <= at <= keys.size - width, (u64(mask) >> width) == 0
  require every k in 0..width { has_bit(mask, k) == (keys[at + k] < limit) }
  claim under(keys, limit, at + width) == under(keys, limit, at) + mask.count_ones()

  prove every k in 0..width + 1 {
    under(keys, limit, at + k) + (u64(mask) >> k).count_ones()
      == under(keys, limit, at) + u64(mask).count_ones()
  } by {
    if k > 0 { one_more_bit(mask, k - 1) }
  }
}

pub proof fn one_more_bit(mask: u32, k: Int) {
  require 0 <= k < 32
  claim (u64(mask) >> k).count_ones()
    == (u64(mask) >> (k + 1)).count_ones() + Int(has_bit(mask, k)) by bits
}

// Single precision moves a place by far less than one key.
proof fn place_is_close(best: F64, stroke: F64, keys_per_ratio: F32) {
  spec place = place_of(best, stroke, keys_per_ratio)
  spec exact = stroke / best * F64(keys_per_ratio)

  require 0.0 < stroke <= 4e4, 0.09 <= best <= 4e4, 1e-10 <= keys_per_ratio <= 1e20

  claim exact >= 0.0
  claim if exact <= 5e4 { (F64(place) - (exact - 24_576.0)).abs() <= 0.1 }
  claim if exact > 5e4 { place >= 16_384.0 }
}

proof fn keys_follow_places(low: F32, high: F32) {
  require F64(low) <= F64(high) + 0.5 or high >= 16_384.0
  claim low.to_int_clamped(0, key_count - 1) <= high.to_int_clamped(0, key_count - 1) + 1
}

// So a ratio's key is never more than one above that of a greater ratio.
proof fn keys_follow_ratios(
  best: F64,
  stroke: F64,
  other_best: F64,
  other_stroke: F64,
  least_force: F64,
  keys_per_ratio: F32,
) {
  require 0.0 < stroke <= 4e4, least_force < best <= 4e4, 1e-10 <= keys_per_ratio <= 1e20
  require 0.0 < other_stroke <= 4e4, least_force < other_best <= 4e4, least_force >= 0.09
  claim stroke / best > other_stroke / other_best
    or key_at(best, stroke, least_force, keys_per_ratio)
      <= key_at(other_best, other_stroke, least_force, keys_per_ratio) + 1

  if stroke / best > other_stroke / other_best { return }

  // The exact places are in order, and this rough one is close to its own.
  place_is_close(best, stroke, keys_per_ratio)

  // So is the other.
  place_is_close(other_best, other_stroke, keys_per_ratio)
  keys_follow_places(
    place_of(best, stroke, keys_per_ratio),
    place_of(other_best, other_stroke, keys_per_ratio),
  )
}

spec data Ranking { keys: List<i16>, best: List<F64>, stroke: List<F64> }
  where keys.size <= best.size and keys.size <= stroke.size

spec fn Ranking.ratio(self, point: Int) -> F64 {
  opaque

  if 0 <= point < @keys.size { @stroke[point] / @best[point] } else { 0.0 }
}

// The ratios before `end` whose keys are in low..high.
spec fn Ranking.within(self, low: Int, high: Int, end: Int) -> [F64] {
  require end <= @keys.size
  decreases max(end, 0)

  if end <= 0 { return [] }
  earlier = @within(low, high, end - 1)
  if low <= @keys[end - 1] < high { earlier + [@ratio(end - 1)] } else { earlier }
}

// A ratio is neither NaN nor negative, so two that are equal have the same bits.
spec fn is_plain(ratio: F64) -> Bool { ratio >= 0.0 and identical(ratio, ratio.abs()) }

spec fn Ranking.is_in_order(self) -> Bool {
  (every at, key in @keys {
    key == no_key or (0 <= key < key_count and is_plain(@ratio(at)))
  })
    and every low in 0..@keys.size, high in 0..@keys.size {
      if @keys[low] + 1 < @keys[high] < key_count { @ratio(low) < @ratio(high) }
    }
}

proof fn keys_are_in_order(ranking: Ranking, curves: Grid, best_peak: F64, keys_per_ratio: F32) {
  spec (keys, best, stroke) = (ranking.keys, curves.best.forces, curves.stroke.forces)
  spec all = ratios(curves, best_peak, curves.points)

  require curves.is_bounded(), 1.0 <= best_peak <= 4e4, 1e-10 <= keys_per_ratio <= 1e20
  require identical(ranking.best, best),
    identical(ranking.stroke, stroke),
    keys.size >= curves.points
  require every at in 0..keys.size {
    keys[at] == key_at(best[at], stroke[at], 0.1 * best_peak, keys_per_ratio)
  }

  claim ranking.is_in_order()
  claim identical(all, ranking.within(0, key_count, keys.size))
  claim all.size == under(keys, key_count, keys.size)

  prove 0.1 * best_peak >= 0.09
  prove every at in 0..keys.size {
    identical(ranking.ratio(at), stroke[at] / best[at]) and best[at] <= 4e4 and stroke[at] <= 4e4
  }

  prove every at in 0..keys.size { keys[at] == no_key or is_plain(ranking.ratio(at)) }

  prove every low in 0..keys.size, high in 0..keys.size {
    if keys[low] + 1 < keys[high] < key_count { ranking.ratio(low) < ranking.ratio(high) }
  } by {
    keys_follow_ratios(
      best[high],
      stroke[high],
      best[low],
      stroke[low],
      0.1 * best_peak,
      keys_per_ratio,
    )
  }

  prove every end in 0..curves.points + 1 {
    identical(ratios(curves, best_peak, end), ranking.within(0, key_count, end))
  }

  none_within(ranking, 0, key_count, curves.points, keys.size)
  counts_add_up(ranking, 0, key_count, keys.size)
}

proof fn none_within(ranking: Ranking, low: Int, high: Int, from: Int, to: Int) {
  require 0 <= from <= to <= ranking.keys.size
  require every at in from..to { not (low <= ranking.keys[at] < high) }
  decreases to
  claim identical(ranking.within(low, high, to), ranking.within(low, high, from))

  if from < to { none_within(ranking, low, high, from, to - 1) }
}

proof fn counts_add_up(ranking: Ranking, low: Int, high: Int, end: Int) {
  spec found = ranking.within(low, high, end)

  require low <= high <= key_count + 1, 0 <= end <= ranking.keys.size, ranking.is_in_order()
  decreases end

  claim found.size == under(ranking.keys, high, end) - under(ranking.keys, low, end)
  claim every ratio in found { is_plain(ratio) }

  if end > 0 { counts_add_up(ranking, low, high, end - 1) }
}

spec fn less(values: [F64], value: F64) -> Int { values.count(other => other < value) }
spec fn no_more(values: [F64], value: F64) -> Int { values.count(other => other <= value) }

// A value that's less than a ratio far below the key is less than all from the key up.
proof fn is_too_low(ranking: Ranking, key: Int, value: F64, low: Int, end: Int) {
  require ranking.is_in_order(), 0 <= key < key_count, 0 <= end <= ranking.keys.size
  require 0 <= low < ranking.keys.size, ranking.keys[low] < key - 1, value < ranking.ratio(low)
  decreases end
  claim no_more(ranking.within(key - 1, key + 2, end), value)
    <= under(ranking.keys, key, end) - under(ranking.keys, key - 1, end)

  if end > 0 { is_too_low(ranking, key, value, low, end - 1) }
}

// And likewise from above.
proof fn is_too_high(ranking: Ranking, key: Int, value: F64, high: Int, end: Int) {
  require ranking.is_in_order(), 0 <= key < key_count, 0 <= end <= ranking.keys.size
  require 0 <= high < ranking.keys.size,
    key + 1 < ranking.keys[high] < key_count,
    value > ranking.ratio(high)
  decreases end
  claim less(ranking.within(key - 1, key + 2, end), value)
    >= under(ranking.keys, key + 1, end) - under(ranking.keys, key - 1, end)

  if end > 0 { is_too_high(ranking, key, value, high, end - 1) }
}

// If a value is between the far ratios, its rank among them all follows from that among the near.
proof fn ranks_add_up(ranking: Ranking, key: Int, value: F64, end: Int) {
  spec (all, near) = (ranking.within(0, key_count, end), ranking.within(key - 1, key + 2, end))
  spec lower = under(ranking.keys, key - 1, end)

  require 0 <= key < key_count, 0 <= end <= ranking.keys.size
  require every other in ranking.keys { other == no_key or 0 <= other < key_count }
  require every at in 0..end {
    if ranking.keys[at] < key - 1 { ranking.ratio(at) <= value }
  }

  require every at in 0..end {
    if key + 1 < ranking.keys[at] < key_count { ranking.ratio(at) >= value }
  }

  decreases end

  claim less(all, value) <= lower + less(near, value)
  claim no_more(all, value) >= lower + no_more(near, value)
  claim if near.has(value) { all.has(value) }

  if end > 0 { ranks_add_up(ranking, key, value, end - 1) }
}

proof fn only_one_is_at(values: [F64], position: Int, a: F64, b: F64) {
  require is_at(values, position, a), is_at(values, position, b), is_plain(a), is_plain(b)
  claim identical(a, b)

  prove if a < b { no_more(values, a) <= less(values, b) }
}

proof fn is_the_median(ranking: Ranking, key: Int, middle: Int, value: F64) {
  spec (keys, end) = (ranking.keys, ranking.keys.size)
  spec (all, near) = (ranking.within(0, key_count, end), ranking.within(key - 1, key + 2, end))

  require ranking.is_in_order(), 0 <= key < key_count, middle == all.size / 2
  require under(keys, key, end) <= middle < under(keys, key + 1, end)
  require is_at(near, middle - under(keys, key - 1, end), value), near.has(value), is_plain(value)

  claim median_of(all) is some(median) and identical(median, value)

  prove every at in 0..end {
    if keys[at] < key - 1 { ranking.ratio(at) <= value }
  } by {
    if value < ranking.ratio(at) { is_too_low(ranking, key, value, at, end) }
  }

  prove every at in 0..end {
    if key + 1 < keys[at] < key_count { ranking.ratio(at) >= value }
  } by {
    if value > ranking.ratio(at) { is_too_high(ranking, key, value, at, end) }
  }

  ranks_add_up(ranking, key, value, end)
  counts_add_up(ranking, 0, key_count, end)

  if median_of(all) is some(median) { only_one_is_at(all, middle, median, value) }
}

proof fn sorted_is_at(values: [F64], position: Int) {
  require 0 <= position < values.size
  require every low in 0..values.size, high in low..values.size { values[low] <= values[high] }
  claim is_at(values, position, values[position])
}
