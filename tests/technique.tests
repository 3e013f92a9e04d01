// Judging a stroke's technique apart from its effort.
import random
import rowing { Best, Comparison, Departure, Effort, Options, Pair, Phase, Technique, Zone }
import ../demo/made_up { Style }
import ./helpers { by_technique, compared, expect_effort, in_words }
import ./odd_curves
import ./shapes { at_effort, best_at, harder_legs, with_added, with_dip }

fn judged(stroke: [i16], technique: Technique = Technique {}) -> Comparison {
  compared(stroke, Options { technique })
}

// A curve of 100 samples that's level within each zone.
fn in_zones(levels: [i16]) -> List<i16> { List.filled_by(100, i => levels.get(i / 5) else 0) }

fn effort_in_zones(best: [i16], stroke: [i16]) -> F64? {
  options = Options { ..by_technique, warp_penalty: 100 }
  Best(in_zones(best), options).compare(in_zones(stroke)).effort?.percent
}

test "with the option off, a stroke has no effort" {
  expect compared(best_at(each(0, 75, 100))).effort is none
}

test "the pressure goes by the effort" {
  (percent, pressure) = each(
    (39, rowing.Pressure.light),
    (40, rowing.Pressure.steady),
    (75, rowing.Pressure.steady),
    (84, rowing.Pressure.steady),
    (85, rowing.Pressure.hard),
    (120, rowing.Pressure.hard),
  )

  expect judged(best_at(percent)).effort == Effort { percent: F64(percent), pressure }
}

test "an effort that's halfway to a limit reaches it, and one just short of that doesn't" {
  limit = each(1..=100)
  best = List.filled(100, i16(10_000))
  halfway = List.filled(100, i16(100 * limit - 50))
  short = halfway.map(force => force - 1)
  no_steady = Technique { light_below: limit, hard_from: limit }
  judge = Best(best, Options { technique: no_steady })
  expect judge.compare(halfway).effort == Effort { percent: F64(limit) - 0.5, pressure: :hard }
  expect judge.compare(short).effort?.pressure == :light
}

test "the caller can set both limits, and light comes first" {
  expect judged(best_at(75), Technique { hard_from: 75 }).effort?.pressure == :hard
  expect judged(best_at(800), Technique { hard_from: 1000 }).effort?.pressure == :steady
  expect judged(best_at(1), Technique { light_below: 1 }).effort?.pressure == :steady
  expect judged(best_at(99), Technique { light_below: 100, hard_from: 1 }).effort?.pressure
    == :light
}

test "a dip doesn't change the effort" {
  expect judged(with_dip(best_at(75), 600)).effort == Effort { percent: 75.0, pressure: :steady }
}

test "effort is the middle zone's, or the mean of the middle two" {
  expect effort_in_zones([1000, 1000, 1000], [900, 600, 700]) == 70.0
  expect effort_in_zones([1000, 1000, 1000, 1000], [900, 600, 700, 800]) == 75.0
}

test "a zone counts toward effort from a quarter of the best's highest level" {
  expect effort_in_zones([1000, 250], [800, 150]) == 70.0
  expect effort_in_zones([1000, 249], [800, 150]) == 80.0
}

test "a stroke that never pulls has an effort of 0" {
  stroke = List.filled(100, each(i16(0), i16(-50)))
  expect judged(stroke).effort == Effort { percent: 0.0, pressure: :light }
  expect judged(stroke).departures == []
}

test "effort is 100 if the best has no zone above zero" {
  var best = List.filled(100, i16(-10))
  best[50] = 5
  comparison = Best(best, by_technique).compare(best)
  expect comparison.effort == Effort { percent: 100.0, pressure: :hard }
  expect comparison.departures == []

  // So with such a best, a change of effort still shows as force.
  doubled = Best(best, by_technique).compare(best.map(force => 2 * force))
  expect doubled.effort?.percent == 100.0
  expect doubled.departures[0].difference == :during(:catch, :force_low)
}

test "any best stroke has an effort of exactly 100, and differs nowhere from itself" (
  rest: List<i16>,
  options: Options,
  technique: Technique,
) {
  curve = rest + [i16(1)]
  comparison = Best(curve, Options { ..options, technique }).compare(curve)
  expect comparison.effort?.percent == 100.0
  expect comparison.departures == [] and comparison.zones == [Zone { force: 0.0, drift: 0.0 }; 20]
}

test "a stroke that's evenly softer or harder has the best's technique" {
  comparison = judged(best_at(each(75, 120)))
  expect comparison.zones.all(zone => zone.force.abs() < 1e-9) and comparison.departures == []
}

test "with the option off, a softer stroke is still low in every phase" {
  expect compared(best_at(75)).departures.map(found => found.difference)
    == Phase.all.map(phase => rowing.Difference.during(phase, :force_low))
}

test "a dip in a steady stroke is as deep as it would be at full effort" {
  expect in_words(judged(with_dip(best_at(75), 600)))
    == ["force low in the body swing, 55 to 65, by 20.00"]
}

test "a slower or quicker drive isn't a departure, but keeps its extra time" {
  slow = List.filled_by(199, i => i16(min(min(25 * i, 2000), 25 * (198 - i))))
  comparison = judged(slow)
  expect comparison.effort?.percent == 50.0 and comparison.departures == []
  expect comparison.extra_time == 99.0 and compared(slow).extra_time == 99.0
  expect Best(slow, by_technique).compare(best_at(100)).departures == []
}

test "a best stroke of one sample is paired with each of the stroke's" {
  comparison = Best([500], by_technique).compare([400, 400, 400])
  expect_effort(comparison, 80)
  expect comparison.extra_time == 200.0 and comparison.shape_distance == 0.0
  expect comparison.departures == []
  expect comparison.path == List.filled_by(3, i => Pair { best: 0, stroke: i })
}

test "a late stroke is just as late by technique, and nothing else" {
  softer = best_at(60)
  late = List.filled(8, i16(0)) + softer[..50] + softer[58..]
  comparison = judged(late)
  expect comparison.effort?.percent == 60.0
  expect in_words(comparison)
    == ["late in the catch, 0 to 15, by 8.08", "late in the leg drive, 15 to 45, by 8.08"]
  expect comparison.departures == timing_of(compared(late))
}

test "a light stroke isn't judged, unless the limit is lowered" {
  paddled = with_dip(best_at(20), 160)
  effort = Effort { percent: 20.0, pressure: :light }
  expect judged(paddled) == Comparison { ..compared(paddled), effort, departures: [] }

  comparison = judged(paddled, Technique { light_below: 20 })
  expect comparison.effort?.pressure == :steady
  expect in_words(comparison) == ["force low in the body swing, 55 to 65, by 20.00"]
}

test "paddling with a harder leg drive is still light" {
  comparison = compared(at_effort(harder_legs(), 35), by_technique)
  expect_effort(comparison, 35)
  expect comparison.effort?.pressure == :light and comparison.departures == []
}

test "at an effort of 100, each zone is just as with the option off" {
  stroke = with_dip(best_at(100), each(i16(200), i16(201), i16(800)))
  expect judged(stroke).zones == compared(stroke).zones
  expect judged(stroke).departures == compared(stroke).departures
}

// Curves of one size, from 100 up, aren't stretched, so the path has just the points compared.
test "a zone's force is the mean of what was compared there, at an effort of 100" (seed: u32) {
  var rng = random.new(seed)
  odd = odd_curves.any_case(200, edit rng)
  size = max(100, max(odd.best.size, odd.stroke.size))
  best = List.filled_by(size, i => odd.best[i * odd.best.size / size])
  stroke = List.filled_by(size, i => odd.stroke[i * odd.stroke.size / size])
  judge = Best(best, Options { ..odd.options, technique: Technique { light_below: 1 } })
  comparison = judge.compare(stroke)
  effort = comparison.effort else panic("the option is on")
  if effort.pressure is :light { return }

  for at, zone in comparison.zones {
    gaps = comparison.path
      .filter(pair => pair.best * 20 / size == at)
      .map(pair => F64(stroke[pair.stroke]) * 100.0 / effort.percent - F64(best[pair.best]))
    mean = 100.0 * gaps.sum() / F64(gaps.size * judge.peak)
    expect (zone.force - mean).abs() <= 1e-6 * max(1.0, mean.abs())
  }
}

test "the best's own shape has no departure at any effort or speed" (seed: u32) {
  var rng = random.new(seed)
  shape = Style {
    samples: rng.between(20, 300),
    peak: 4000.0,
    lag: 0.2 * rng.float() - 0.1,
    dip: 0.2 * rng.float(),
    dip_at: rng.float(),
  }

  strength = 0.05 + 7.0 * rng.float().powi(3)
  stroke = made_up.curve(Style { ..shape, samples: rng.between(20, 300), peak: 4000.0 * strength })
  technique = Technique { light_below: 1 }
  comparison = Best(made_up.curve(shape), Options { technique }).compare(stroke)
  expect comparison.departures == []
  expect comparison.effort is some(effort) and (effort.percent / strength - 100.0).abs() < 1.0
}

test "a short stretch is force there alone, and by the same amount at any effort" (seed: u32) {
  var rng = random.new(seed)
  (from, percent, sign) = (rng.between(8, 10), rng.between(40, 200), [-1, 1][rng.below(2)])
  stroke = with_added(best_at(percent), 5 * from, 5 * from + 10, i16(sign * 4 * percent))
  for at, zone in judged(stroke).zones {
    expected = if from <= at < from + 2 { 10.0 * F64(sign) } else { 0.0 }
    expect (zone.force - expected).abs() < 1e-6 and zone.drift == 0.0
  }
}

// Of this best's 20 zones, the 16 from sample 10 to sample 89 count toward effort.
test "a change over half of the zones that count is taken for effort" {
  (to, percent) = each((65, 100.0), (70, 95.0), (75, 90.0))
  var stroke = best_at(100)
  stroke[30..to].copy_from(best_at(90)[30..to])
  comparison = judged(stroke)
  expect comparison.effort?.percent == percent
  places = comparison.departures.map(found => (found.from, found.to))
  if to == 65 { expect places == [(30, 50), (50, 65)] }
  if to == 75 { expect places == [(20, 30), (75, 80)] }
}

fn timing_of(comparison: Comparison) -> List<Departure> {
  comparison.departures.filter(found => found.difference is :during(_, :early | :late))
}

test "judging by technique changes no alignment or timing, on any curves" (seed: u32) {
  var rng = random.new(seed)
  odd = odd_curves.any_case(200, edit rng)
  off = Best(odd.best, odd.options).compare(odd.stroke)
  technique = odd_curves.any_technique(edit rng)
  on = Best(odd.best, Options { ..odd.options, technique }).compare(odd.stroke)
  effort = on.effort else panic("the option is on")
  expect effort.percent.is_finite() and effort.percent >= 0.0
  if effort.pressure is :light {
    expect on == Comparison { ..off, effort, departures: [] }
  } else {
    expect on == Comparison { ..off, effort, zones: on.zones, departures: on.departures }
    expect on.zones.map(zone => zone.drift) == off.zones.map(zone => zone.drift)
    expect on.zones.all(zone => zone.force.is_finite())
    expect timing_of(on) == timing_of(off)
    expect on.departures.all(found => found.difference is :during(_, _))
  }
}
