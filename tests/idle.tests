// Leaving out the idle samples around a drive.
import random
import rowing { Best, Comparison, Effort, Habit, IdlePercent, Options, Pair, Session, Technique }
import ../demo/made_up { Style }
import ./helpers { compared, expect_effort, in_words }
import ./odd_curves { among_idle_samples }
import ./shapes { at_effort, best_at, padded, steep, with_added, with_dip }

const at_2_percent = Options { idle_percent: 2 }

fn trimmed(stroke: [i16], idle_percent: IdlePercent = 2) -> Comparison {
  compared(stroke, Options { idle_percent })
}

test "idle samples around the best aren't a departure, and keep their numbers in the path" {
  comparison = trimmed(padded(10, best_at(100), 20))
  expect comparison.departures == []
  expect comparison.extra_time == 0.0 and comparison.shape_distance == 0.0
  expect comparison.path
    == List.filled_by(10, i => Pair { best: 0, stroke: i })
      + List.filled_by(100, i => Pair { best: i, stroke: i + 10 })
      + List.filled_by(20, i => Pair { best: 99, stroke: i + 110 })
}

test "with the option off, idle samples still count" {
  found = in_words(compared(padded(10, best_at(100), 20)))
  expect found[0] == "slower drive, 0 to 100, by 30.00" and found.size > 1
}

test "a dip is placed within the drive, however much is recorded around it" {
  expect in_words(trimmed(padded(7, with_dip(best_at(100), 800), 400, -30)))
    == ["force low in the body swing, 55 to 65, by 20.00"]
}

test "a sample is left out at the percent, and not above it" {
  expect trimmed(padded(10, best_at(100), 0, 80)).departures == []

  (force, percent) = each((i16(81), 2), (i16(80), 0))
  stroke = padded(10, best_at(100), 0, force)
  expect trimmed(stroke, percent).extra_time == 10.0
  expect trimmed(stroke, percent) == compared(stroke)
}

test "a blip is taken for the catch" {
  stroke = padded(5, [500], 9) + best_at(100)
  comparison = trimmed(stroke)
  expect comparison.extra_time == 11.0
  expect comparison == Comparison { ..compared(stroke[4..]), path: comparison.path }
}

test "a gap inside the drive is low force" {
  var stroke = padded(0, best_at(100), 20)
  stroke[60..65].fill(0)
  expect trimmed(stroke).extra_time == 0.0
  expect in_words(trimmed(stroke)) == ["force low in the body swing, 60 to 65, by 92.50"]
}

test "a steady stroke's idle samples go by its own peak, and don't count toward its effort" {
  judge = Best(best_at(100), Options { ..at_2_percent, technique: Technique {} })
  comparison = judge.compare(padded(10, best_at(50), 30, 40))
  expect comparison.effort == Effort { percent: 50.0, pressure: :steady }
  expect comparison.departures == [] and comparison.extra_time == 0.0
  expect judge.compare(padded(10, best_at(50), 30, 41)).extra_time == 40.0
}

test "a steady stroke's dip is placed within its drive, and is as deep as at full effort" {
  judge = Best(steep(), Options { ..at_2_percent, technique: Technique {} })
  comparison = judge.compare(padded(12, at_effort(with_dip(steep(), 800), 50), 30))
  expect_effort(comparison, 50)
  expect comparison.extra_time == 0.0 and comparison.path.size == 142
  expect in_words(comparison) == ["force low in the body swing, 55 to 65, by 20.00"]
}

test "a stroke with no force is left whole" {
  stroke = List.filled(150, i16(0))
  expect trimmed(stroke) == compared(stroke) and trimmed(stroke).extra_time == 50.0
}

test "idle samples count toward the limit on a curve's length" {
  longest = trimmed(padded(0, best_at(100), 16_284))
  expect longest.departures == [] and longest.path.size == 16_384

  too_long = padded(0, best_at(100), 16_285)
  expect trimmed(too_long) fails :too_long(16_385)
  expect Best(too_long, at_2_percent) fails :too_long(16_385)
  var session = Session(Best(best_at(100), at_2_percent))
  expect session.add(too_long) fails :too_long(16_385)
}

test "a session's habits are those of its drives" {
  var session = Session(Best(best_at(100), at_2_percent))
  for _ in 0..4 { _ = session.add(padded(10, best_at(100), 20)) }
  for _ in 0..2 {
    _ = session.add(padded(7, with_dip(best_at(100), 800), 400, -30))
  }

  expect session.strokes == 6
  expect session.recurring()
    == [Habit { difference: :during(:body, :force_low), strokes: 2, mean_amount: 20.0 }]
}

test "the best's idle samples are left out too, and keep their numbers in the path" {
  recorded = padded(30, best_at(100), 5)
  best = Best(recorded, at_2_percent)
  expect best.samples == recorded and best.compare(recorded).departures == []

  stroke = padded(10, with_dip(best_at(100), 800), 20)
  path = List.filled_by(10, i => Pair { best: 0, stroke: i })
    + List.filled_by(30, i => Pair { best: i, stroke: 10 })
    + List.filled_by(100, i => Pair { best: i + 30, stroke: i + 10 })
    + List.filled_by(5, i => Pair { best: i + 130, stroke: 109 })
    + List.filled_by(20, i => Pair { best: 134, stroke: i + 110 })
  expect best.compare(stroke) == Comparison { ..trimmed(stroke), path }
}

test "more idle samples around either curve change nothing but the path" (
  seed: u32,
  idle_percent: IdlePercent,
  limits: Technique?,
) {
  var rng = random.new(seed)
  odd = odd_curves.any_case(200, edit rng)
  options = Options { ..odd.options, idle_percent, technique: limits }
  (best, stroke) = (padded(1, odd.best, 1), padded(1, odd.stroke + [i16(1)], 1))
  longer = Best(among_idle_samples(best, idle_percent, edit rng), options)
    .compare(among_idle_samples(stroke, idle_percent, edit rng))
  expect longer == Comparison { ..Best(best, options).compare(stroke), path: longer.path }
}

test "a clean stroke that's recorded early is no longer late" {
  stroke = padded(10, made_up.curve(Style { samples: each(195..=205) }), 0)
  as_given = Best(made_up.curve()).compare(stroke)
  expect as_given.departures.any(found => found.difference is :during(_, :late))
  expect Best(made_up.curve(), at_2_percent).compare(stroke).departures == []
}

test "a coarse recording with a sensor's noise around it has no departure" {
  best = Best([0, 300, 600, 780, 800, 720, 580, 400, 200, 0], at_2_percent)
  found = best.compare([4, -3, 9, 0, 300, 600, 780, 800, 720, 580, 400, 200, 0, 6, -2])
  expect found.departures == [] and found.path.size == 15
}

test "a very soft finish is taken for rest" {
  var stroke = best_at(100)
  stroke[89..].fill(80)
  expect trimmed(stroke).extra_time == -10.0
}

test "a higher peak makes more of the slopes idle, which shows at a high percent" {
  stroke = with_added(best_at(100), 40, 50, 1600)
  expect in_words(trimmed(stroke, each(0..=5)))
    == ["force high in the leg drive, 40 to 50, by 40.00"]
  expect in_words(trimmed(stroke, 20)) == [
    "quicker drive, 0 to 100, by 7.14",
    "force high in the catch, 0 to 15, by 7.20",
    "force high in the leg drive, 35 to 50, by 40.00",
    "force high in the finish, 85 to 100, by 7.20",
  ]
}

test "a long harder stretch can show in the catch at a low percent" {
  stroke = with_added(best_at(100), 15, 50, 1000)
  expect in_words(trimmed(stroke)) == [
    "force high in the catch, 10 to 15, by 5.48",
    "force high in the leg drive, 15 to 50, by 26.64",
  ]
}

test "a soft finish can give the opposite advice" {
  found = trimmed(best_at(100)[..75] + best_at(30)[75..], 10).departures.map(d => d.difference)
  expect found.has(:quicker) and found.has(:during(:body, :late))
  expect found.has(:during(:body, :force_high)) and found.has(:during(:finish, :force_high))
}

test "a knock during a rest can count as a steady stroke" {
  judge = Best(best_at(100), Options { ..at_2_percent, technique: Technique {} })
  expect judge.compare(padded(50, [3000], 49)).effort?.pressure == :steady
}
