// A fault is the same fault, in the same place, however hard the stroke was rowed.
import random
import rowing { Best, Habit, Options, Pressure, Session, Technique }
import ./helpers { by_technique, compared, expect_effort, in_words }
import ./odd_curves
import ./shapes { at_effort, best_at, harder_legs, steep, with_added }

fn weak_catch() -> List<i16> {
  with_added(steep(), 0, 10, -1200).map(force => max(force, 0))
}

test "a harder leg drive is just that at any effort, and leaves the effort alone" {
  (percent, pressure) = each((75, Pressure.steady), (95, Pressure.hard), (120, Pressure.hard))
  comparison = compared(at_effort(harder_legs(), percent), by_technique)
  expect_effort(comparison, percent)
  expect comparison.effort?.pressure == pressure
  expect in_words(comparison) == ["force high in the leg drive, 15 to 50, by 20.00"]
}

test "a dip that's too small to report doesn't spread a harder leg drive" {
  (from, to, depth) = each((90, 95, i16(100)), (92, 93, i16(401)))
  stroke = with_added(harder_legs(), from, to, -depth)
  expected: List<Text> = ["force high in the leg drive, 15 to 50, by 20.00"]
  expect in_words(compared(stroke)) == expected

  steady = compared(at_effort(stroke, 75), by_technique)
  expect_effort(steady, 75)
  expect in_words(steady) == expected
}

test "a harder leg drive and a weak finish are each in their own place" {
  stroke = with_added(harder_legs(), 80, 90, -400)
  percent = each(75, 100)
  expect in_words(compared(at_effort(stroke, percent), by_technique)) == [
    "force high in the leg drive, 15 to 50, by 20.00",
    "force low in the finish, 80 to 90, by 10.00",
  ]
}

test "a stretch that's too long, or runs from an end over the peak, is beyond the rule" {
  (from, to) = each((15, 55), (5, 40))
  stroke = with_added(best_at(100), from, to, 800)
  found = compared(at_effort(stroke, 75), by_technique).departures
  expect found.any(d => d.difference == :during(:body, :early))
  expect found.any(d => d.difference == :during(:body, :force_low))
}

test "paddling with a harder leg drive is still light" {
  comparison = compared(at_effort(harder_legs(), 35), by_technique)
  expect_effort(comparison, 35)
  expect comparison.effort?.pressure == :light and comparison.departures == []
}

test "a harder leg drive in steady strokes is their one habit" {
  var session = Session(Best(best_at(100), by_technique))
  for percent in [75, 35] {
    for _ in 0..10 { _ = session.add(at_effort(harder_legs(), percent)) }
  }

  expect Pressure.all.map(pressure => session.strokes_at(pressure)) == [10, 10, 0]
  expect session.recurring()
    == [Habit { difference: :during(:legs, :force_high), strokes: 10, mean_amount: 20.0 }]
}

test "a weak catch is force low there at any effort, and high nowhere" {
  percent = each(40, 50, 60, 75, 90, 96, 100)
  comparison = Best(steep(), by_technique).compare(at_effort(weak_catch(), percent))
  expect_effort(comparison, percent)
  expect in_words(comparison) == ["force low in the catch, 0 to 10, by 30.00"]
}

test "a weak finish in a steady stroke is force low there" {
  comparison = Best(steep(), by_technique).compare(at_effort(weak_catch().reversed(), 75))
  expect_effort(comparison, 75)
  expect in_words(comparison) == ["force low in the finish, 90 to 100, by 30.00"]
}

test "a steep stroke that's late all through is only late, at any effort" {
  (rest, percent) = (List.filled(8, i16(0)), each(40, 50, 100))
  comparison = Best(steep() + rest, by_technique).compare(at_effort(rest + steep(), percent))
  expect_effort(comparison, percent)
  expect in_words(comparison) == [
    "late in the catch, 0 to 15, by 7.48",
    "late in the leg drive, 15 to 50, by 7.48",
    "late in the body swing, 50 to 75, by 7.48",
    "late in the finish, 75 to 95, by 7.48",
  ]
}

test "a late catch at half effort is late or low, and high nowhere" {
  late = List.filled(8, i16(0)) + steep()[..50] + steep()[58..]
  comparison = Best(steep(), by_technique).compare(at_effort(late, 50))
  expect_effort(comparison, 50)
  expect comparison.departures.any(d => d.difference is :during(:catch, :late | :force_low))
  expect comparison.departures.filter(d => d.difference is :during(_, :force_high)) == []
}

// Curves of one size, from 100 up, aren't stretched, so the path has just the points compared.
test "a zone's force is the mean of what was compared there, at an effort of 100" (seed: u32) {
  var rng = random.new(seed)
  odd = odd_curves.any_case(200, edit rng)
  size = max(100, max(odd.best.size, odd.stroke.size))
  best = List.filled_by(size, i => odd.best[i * odd.best.size / size])
  stroke = List.filled_by(size, i => odd.stroke[i * odd.stroke.size / size])
  judge = Best(best, Options { ..odd.options, technique: Technique { light_below: 1 } })
  comparison = judge.compare(stroke)
  effort = comparison.effort else panic("the option is on")
  if effort.pressure is :light { return }

  for at, zone in comparison.zones {
    gaps = comparison.path
      .filter(pair => pair.best * 20 / size == at)
      .map(pair => F64(stroke[pair.stroke]) * 100.0 / effort.percent - F64(best[pair.best]))
    mean = 100.0 * gaps.sum() / F64(gaps.size * judge.peak)
    expect (zone.force - mean).abs() <= 1e-6 * max(1.0, mean.abs())
  }
}
