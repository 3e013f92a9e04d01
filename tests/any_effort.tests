// A fault is the same fault, in the same place, however hard the stroke was rowed.
import random
import rowing { Best, Comparison, Departure, Options, Technique }
import ../demo/made_up
import ./odd_curves
import ./technique { by_technique }

fn at_effort(curve: [i16], percent: Int) -> List<i16> {
  made_up.scaled(curve, F64(percent) / 100.0)
}

// It rises for 10 samples, and falls for the last 10.
fn steep() -> List<i16> { List.filled_by(100, i => i16(400 * min(min(i, 10), 99 - i))) }

fn weak_catch() -> List<i16> {
  var stroke = steep()
  for i in 0..10 { stroke[i] = max(stroke[i] - 1200, 0) }
  stroke
}

fn expect_effort(comparison: Comparison, percent: Int) {
  expect comparison.effort is some(effort) and (effort.percent - F64(percent)).abs() < 0.01
}

fn in_words(departures: [Departure]) -> List<Text> {
  departures.map(d => "{d.difference}, {d.from} to {d.to}, by {d.amount.to_fixed(2)}")
}

test "a weak catch at half effort isn't force high" {
  found = Best(steep(), by_technique).compare(at_effort(weak_catch(), 50)).departures
  expect found.filter(d => d.difference is :during(_, :force_high)) == []
}

test "a steep stroke that's late all through is only late, at any effort" {
  (rest, percent) = (List.filled(8, i16(0)), each(40, 50, 100))
  comparison = Best(steep() + rest, by_technique).compare(at_effort(rest + steep(), percent))
  expect_effort(comparison, percent)
  expect in_words(comparison.departures) == [
    "late in the catch, 0 to 15, by 7.48",
    "late in the leg drive, 15 to 50, by 7.48",
    "late in the body swing, 50 to 75, by 7.48",
    "late in the finish, 75 to 95, by 7.48",
  ]
}

test "a late catch at half effort is late or low, and high nowhere" {
  late = List.filled(8, i16(0)) + steep()[..50] + steep()[58..]
  comparison = Best(steep(), by_technique).compare(at_effort(late, 50))
  expect_effort(comparison, 50)
  expect comparison.departures.any(d => d.difference is :during(:catch, :late | :force_low))
  expect comparison.departures.filter(d => d.difference is :during(_, :force_high)) == []
}

// Curves of one size, from 100 up, aren't stretched, so the path has just the points compared.
test "a zone's force is the mean of what was compared there, at an effort of 100" (seed: u32) {
  var rng = random.new(seed)
  odd = odd_curves.any_case(200, edit rng)
  size = max(100, max(odd.best.size, odd.stroke.size))
  best = List.filled_by(size, i => odd.best[i * odd.best.size / size])
  stroke = List.filled_by(size, i => odd.stroke[i * odd.stroke.size / size])
  judge = Best(best, Options { ..odd.options, technique: Technique { light_below: 1 } })
  comparison = judge.compare(stroke)
  effort = comparison.effort else panic("the option is on")
  if effort.pressure is :light { return }

  for at, zone in comparison.zones {
    gaps = comparison.path
      .filter(pair => pair.best * 20 / size == at)
      .map(pair => F64(stroke[pair.stroke]) * 100.0 / effort.percent - F64(best[pair.best]))
    mean = 100.0 * gaps.sum() / F64(gaps.size * judge.peak)
    expect (zone.force - mean).abs() <= 1e-6 * max(1.0, mean.abs())
  }
}
