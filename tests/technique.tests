// Judging a stroke's technique apart from its effort.
import rowing { Best, Comparison, Effort, Options, Technique }

pub const by_technique = Options { technique: Technique {} }

// Each sample of the best stroke is a multiple of 100, so any whole percent of it is exact.
pub fn best_at(percent: Int) -> List<i16> {
  List.filled_by(100, i => i16(min(min(i, 40), 99 - i) * percent))
}

pub fn with_dip(take stroke: List<i16>, depth: i16) -> List<i16> {
  for i in 55..=64 { stroke[i] -= depth }
  stroke
}

fn judged(stroke: [i16], technique: Technique = Technique {}) -> Comparison {
  Best(best_at(100), Options { technique }).compare(stroke)
}

fn unjudged(stroke: [i16]) -> Comparison { Best(best_at(100)).compare(stroke) }

// A curve of 100 samples that's level within each zone.
fn in_zones(levels: [i16]) -> List<i16> { List.filled_by(100, i => levels.get(i / 5) else 0) }

fn effort_in_zones(best: [i16], stroke: [i16]) -> F64? {
  options = Options { ..by_technique, warp_penalty: 100 }
  Best(in_zones(best), options).compare(in_zones(stroke)).effort?.percent
}

test "with the option off, a stroke has no effort" {
  expect unjudged(best_at(each(0, 75, 100))).effort is none
}

test "the pressure goes by the effort" {
  (percent, pressure) = each(
    (39, rowing.Pressure.light),
    (40, rowing.Pressure.steady),
    (75, rowing.Pressure.steady),
    (84, rowing.Pressure.steady),
    (85, rowing.Pressure.hard),
    (120, rowing.Pressure.hard),
  )

  expect judged(best_at(percent)).effort == Effort { percent: F64(percent), pressure }
}

test "an effort that's halfway to a limit reaches it, and one just short of that doesn't" {
  limit = each(1..=100)
  best = List.filled(100, i16(10_000))
  halfway = List.filled(100, i16(100 * limit - 50))
  short = halfway.map(force => force - 1)
  no_steady = Technique { light_below: limit, hard_from: limit }
  judge = Best(best, Options { technique: no_steady })
  expect judge.compare(halfway).effort == Effort { percent: F64(limit) - 0.5, pressure: :hard }
  expect judge.compare(short).effort?.pressure == :light
}

test "the caller can set both limits, and light comes first" {
  expect judged(best_at(75), Technique { hard_from: 75 }).effort?.pressure == :hard
  expect judged(best_at(800), Technique { hard_from: 1000 }).effort?.pressure == :steady
  expect judged(best_at(1), Technique { light_below: 1 }).effort?.pressure == :steady
  expect judged(best_at(99), Technique { light_below: 100, hard_from: 1 }).effort?.pressure
    == :light
}

test "a dip doesn't change the effort" {
  expect judged(with_dip(best_at(75), 600)).effort == Effort { percent: 75.0, pressure: :steady }
}

test "effort is the middle zone's, or the mean of the middle two" {
  expect effort_in_zones([1000, 1000, 1000], [900, 600, 700]) == 70.0
  expect effort_in_zones([1000, 1000, 1000, 1000], [900, 600, 700, 800]) == 75.0
}

test "a zone counts toward effort from a quarter of the best's highest level" {
  expect effort_in_zones([1000, 250], [800, 150]) == 70.0
  expect effort_in_zones([1000, 249], [800, 150]) == 80.0
}

test "a stroke that never pulls has an effort of 0" {
  stroke = List.filled(100, each(i16(0), i16(-50)))
  expect judged(stroke).effort == Effort { percent: 0.0, pressure: :light }
}

test "effort is 100 if the best has no zone above zero" {
  var best = List.filled(100, i16(-10))
  best[50] = 5
  comparison = Best(best, by_technique).compare(best)
  expect comparison.effort == Effort { percent: 100.0, pressure: :hard }
  expect comparison.departures == []
  expect Best(best, by_technique).compare(best_at(75)).effort?.percent == 100.0
}

test "any best stroke has an effort of exactly 100" (rest: List<i16>, technique: Technique) {
  curve = rest + [i16(1)]
  expect Best(curve, Options { technique }).compare(curve).effort?.percent == 100.0
}
