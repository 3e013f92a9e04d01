// A stroke that's really early or late shows as timing, and the rule for force leaves it alone.
import random
import rowing { Best, Fault, Options, Technique }
import ../demo/made_up { scaled }
import ./helpers { by_technique, expect_effort, faults, in_words }
import ./shapes { at_effort, peaked, resampled, steep, trapezoid, with_added }

test "a later peak is timing alone" {
  found = Best(trapezoid()).compare(trapezoid(8, 10)).departures.map(d => d.difference)
  expect found.has(:during(:legs, :late)) and found.has(:during(:body, :late))
  expect found.all(difference => difference is :during(_, :late))
}

// The longer side of such a stroke is a multiple of the best's, which mustn't pass for strength.
test "a peak that has moved is timing, at any strength and speed" {
  (peak_at, is_smooth) = (each(0.3, 0.45, 0.6), each(false, true))
  (shift, fault) = each((0.12, Fault.late), (-0.12, Fault.early))
  best = peaked(peak_at, is_smooth)
  stroke = resampled(peaked(peak_at + shift, is_smooth), each(160, 200, 250))
  expect faults(best, stroke).has(fault)
  for strength in [0.6, 0.9, 1.1, 1.5] { expect faults(best, scaled(stroke, strength)).has(fault) }
}

fn expect_timing(best: [i16], stroke: [i16], fault: Fault) {
  for technique in [none, Technique { light_below: 1 }] {
    found = Best(best, Options { technique }).compare(stroke).departures
    expect found.any(d => d.difference is :during(_, other) and other == fault)
    expect found.all(
      d => d.difference is not :during(_, other)
        or other is :force_high | :force_low
        or other == fault
    )
  }
}

// At 117%, its longer side is the best's own.
test "a sharp peak that comes early is early in the leg drive, at every strength" {
  (best, stroke) = (peaked(0.3, false), scaled(peaked(0.18, false), each(0.6, 1.0, 1.17, 1.2, 1.5)))
  expect_timing(best, stroke, :early)
  options = Options { technique: each(none, Technique {}) }
  expect Best(best, options)
    .compare(stroke).departures
    .any(d => d.difference == :during(:legs, :early))
}

test "any sharp peak that has moved is timing, at any strength and speed" (seed: u32) {
  var rng = random.new(seed)
  (peak_at, shift) =
    (0.3 + 0.4 * rng.float(), [-1.0, 1.0][rng.below(2)] * (0.06 + 0.12 * rng.float()))
  moved = peak_at + shift

  // The hardest strengths are those that lay one side of the stroke on the best's.
  hardest = [moved / peak_at, (1.0 - moved) / (1.0 - peak_at)][rng.below(2)]
  strength = [hardest, 0.4 + 1.6 * rng.float()][rng.below(2)]
  stroke =
    resampled(scaled(peaked(moved, false), strength), [200, 140 + rng.below(160)][rng.below(2)])
  expect_timing(peaked(peak_at, false), stroke, if shift > 0.0 { :late } else { :early })
}

test "a sharp peak that has moved is timing even if both curves start and end at rest" {
  rest = List.filled(each(15, 30, 45), i16(0))
  (peak_at, moved, fault) = each((0.3, 0.18, Fault.early), (0.7, 0.82, Fault.late))
  stroke = scaled(peaked(moved, false), each(0.6, 0.8, 1.5))
  expect_timing(rest + peaked(peak_at, false) + rest, rest + stroke + rest, fault)
}

test "a late stroke with a changed top has bad force only there" {
  (from, to, extra) = each((105, 106, i16(200)), (95, 125, i16(160)))
  comparison = Best(trapezoid()).compare(with_added(trapezoid(8, 10), from, to, extra))
  expect comparison.departures.any(d => d.difference == :during(:legs, :late))
  expect comparison.departures.any(d => d.difference == :during(:body, :late))
  for d in comparison.departures {
    expect d.difference is :during(_, :late)
      or (d.difference is :during(_, :force_high) and d.from >= 35 and d.to <= 55)
  }
}

test "a steep stroke that's late all through is only late, at any effort" {
  (rest, percent) = (List.filled(8, i16(0)), each(40, 50, 100))
  comparison = Best(steep() + rest, by_technique).compare(at_effort(rest + steep(), percent))
  expect_effort(comparison, percent)
  expect in_words(comparison) == [
    "late in the catch, 0 to 15, by 7.48",
    "late in the leg drive, 15 to 50, by 7.48",
    "late in the body swing, 50 to 75, by 7.48",
    "late in the finish, 75 to 95, by 7.48",
  ]
}

test "a late catch at half effort is late or low, and high nowhere" {
  late = List.filled(8, i16(0)) + steep()[..50] + steep()[58..]
  comparison = Best(steep(), by_technique).compare(at_effort(late, 50))
  expect_effort(comparison, 50)
  expect comparison.departures.any(d => d.difference is :during(:catch, :late | :force_low))
  expect comparison.departures.filter(d => d.difference is :during(_, :force_high)) == []
}
