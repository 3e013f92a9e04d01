// A sensor's stray reading shouldn't change what's said about the rest of the drive.
import random
import rowing { Best, Difference, Fault }
import ../demo/made_up { Style }

fn with_reading(take curve: List<i16>, at: Int, force: i16) -> List<i16> {
  curve[at] = force
  curve
}

// What's reported after the catch.
fn later_differences(best: [i16], stroke: [i16]) -> List<Difference> {
  Best(best).compare(stroke).departures.filter(d => d.from >= 15).map(d => d.difference)
}

test "a reading far below zero in the best stroke doesn't turn lateness into force" {
  best = with_reading(made_up.curve(), 0, -2000)
  expect later_differences(best, made_up.curve(Style { lag: 0.07 }))
    == [:during(:legs, :late), :during(:body, :late), :during(:finish, :late)]
}

test "a reading far below zero in a softer stroke doesn't hide its lateness" {
  stroke = with_reading(made_up.curve(Style { lag: 0.07, peak: 560.0 }), 0, -1000)
  expect later_differences(made_up.curve(), stroke).has(:during(:legs, :late))
}

type Depth = i16 where it <= 0

// Ten steps of warping each way cost 25% of the peak each. A deep reading makes the notches
// coarser.
test "warping is priced by the peak, however far below zero the strokes read" (depth: Depth) {
  block = List.filled(40, i16(2000))
  best = [depth] + List.filled(19, i16(0)) + block + List.filled(41, i16(0))
  later = [depth] + List.filled(29, i16(0)) + block + List.filled(31, i16(0))
  comparison = Best(best).compare(later)
  expect comparison.zones[4..11].all(zone => zone.force == 0.0 and zone.drift == 10.0)
  expect (comparison.shape_distance - 20.0 * 25.0 / 101.0).abs() < 0.02
}

test "an unwarped distance is in percent of the peak, however deep a reading is" (depth: Depth) {
  level = List.filled(100, i16(2000))
  gap = 100.0 * (2000.0 - F64(depth)) / 2000.0
  distance = Best(with_reading(level, 0, depth)).compare(level).shape_distance
  expect (distance - gap / 100.0).abs() < 0.02
}

test "one tall sample in a softer stroke doesn't hide its lateness" {
  stroke = with_reading(made_up.curve(Style { lag: 0.07, peak: 640.0 }), 90, 800)
  expect later_differences(made_up.curve(), stroke).has(:during(:legs, :late))
}

test "one tall sample in the best doesn't hide a harder stroke's lateness" {
  best = with_reading(made_up.curve(), 85, 1000)
  stroke = made_up.curve(Style { lag: 0.07, peak: 1000.0 })
  expect later_differences(best, stroke).has(:during(:legs, :late))
}

test "a peak that has moved is timing, at any strength and wherever a tall sample is" (seed: u32) {
  var rng = random.new(seed)
  (lag, fault) = [(0.1, Fault.late), (-0.1, Fault.early)][rng.below(2)]
  style = Style { lag, samples: rng.between(160, 260), peak: 500.0 + 700.0 * rng.float() }
  var pair = [made_up.curve(), made_up.curve(style)]
  edit curve = pair[rng.below(2)]
  at = rng.below(curve.size)
  curve[at] = max(curve[at], i16(rng.between(500, 1200)))
  expect later_differences(pair[0], pair[1]).has(:during(:legs, fault))
}
