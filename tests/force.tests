// The rule for force: one harder or softer stretch is force there and nowhere else, whether the
// rest of the stroke is at the best's effort or at another. The rule's limits come last.
import math { pi }
import random
import rowing { Best, Fault, Habit, Options, Pressure, Technique, Tolerances }
import ../demo/made_up { Style, rounded, scaled }
import ./helpers { by_technique, compared, expect_effort, faults, in_words, session_of }
import ./plain_compare
import ./shapes { at_effort, best_at, harder_legs, peaked, resampled, steep, trapezoid, with_added }

// It's harder at the end of the leg drive, over the top of the curve.
fn harder_top() -> List<i16> { with_added(trapezoid(), 70, 100, 160) }

fn expect_departures(best: [i16], stroke: [i16], expected: [(Str, Int, Int, F64)]) {
  found = Best(best).compare(stroke).departures
  expect found.map(d => ("{d.difference}", d.from, d.to)) == expected.map(e => ("{e.0}", e.1, e.2))
  for at, departure in found { expect (departure.amount - expected[at].3).abs() <= 0.5 }
}

test "a harder leg drive is just that, in any unit" {
  unit = each(1.0, 0.05, 30.0)
  expect_departures(scaled(trapezoid(), unit), scaled(harder_top(), unit), [
    ("force high in the leg drive", 35, 50, 20.0),
  ])
}

test "a smooth bump on an arch is high force in its own phase" {
  best = List.filled_by(200, i => rounded(800.0 * (pi * F64(i) / 199.0).sin()))
  var stroke = copy best
  for i in 60..=100 {
    stroke[i] += rounded(160.0 * (pi * F64(i - 60) / 40.0).sin())
  }

  found = Best(best).compare(stroke).departures
  expect found.map(d => d.difference) == [:during(:legs, :force_high)]
  expect found[0].from >= 30 and found[0].to <= 50
}

test "a flattened top is low force" {
  expect_departures(trapezoid(), trapezoid().map(force => min(force, 640)), [
    ("force low in the leg drive", 35, 50, 20.0),
    ("force low in the body swing", 50, 55, 14.5),
  ])
}

test "one tall sample in either curve is no departure" {
  spiked = with_added(trapezoid(), 85, 86, 200)
  expect_departures(trapezoid(), spiked, [])
  expect_departures(spiked, trapezoid(), [])
}

test "a harder leg drive in a slower stroke is just those two" {
  expect_departures(trapezoid(), resampled(harder_top(), 250), [
    ("slower drive", 0, 100, 25.0),
    ("force high in the leg drive", 35, 50, 20.0),
  ])
}

test "an evenly harder stroke is force alone" {
  expect_departures(trapezoid(), scaled(trapezoid(), 1.5), [
    ("force high in the catch", 5, 15, 15.3),
    ("force high in the leg drive", 15, 50, 50.0),
    ("force high in the body swing", 50, 75, 47.25),
    ("force high in the finish", 75, 95, 22.25),
  ])
}

test "a harder leg drive becomes one habit" {
  expect session_of(Best(trapezoid()), List.filled(10, harder_top())).recurring()
    == [Habit { difference: :during(:legs, :force_high), strokes: 10, mean_amount: 20.0 }]
}

fn any_best(edit rng: random.Rng) -> List<i16> {
  match rng.below(3) {
    0 => made_up.noisy_curve(Style {}, edit rng)
    1 => trapezoid(8 + rng.below(20), 8 + rng.below(20))
    else => peaked(0.2 + 0.5 * rng.float(), rng.below(2) == 0)
  }
}

// Pulls harder or softer anywhere in the drive, for up to `widest` samples and by up to `most` of
// the peak. The change is a step, a smooth bump or a share of the force.
fn with_any_stretch(
  take curve: List<i16>,
  widest: Int,
  most: F64,
  edit rng: random.Rng,
) -> List<i16> {
  width = 1 + rng.below(widest)
  from = rng.below(curve.size - width + 1)
  share = most * (2.0 * rng.float() - 1.0)
  form = rng.below(3)
  for i in 0..width {
    bump = (pi * F64(i + 1) / F64(width + 1)).sin()
    base = [800.0, 800.0 * bump, F64(curve[from + i]).abs()][form]
    curve[from + i] += rounded(share * base)
  }

  curve
}

// The mean difference in a twentieth of the drive, sample for sample, in percent of the best's
// peak.
fn plain_force(best: [i16], stroke: [i16], zone: Int) -> F64 {
  size = max(best.size, stroke.size)
  (a, b) = (resampled(best, size), resampled(stroke, size))
  here = List.filled_by(size, i => i).filter(i => i * 20 / size == zone)
  peak = best.max() else panic("the best has samples")
  100.0 * F64(here.sum(i => Int(b[i]) - a[i])) / F64(here.size * peak)
}

// Expects no bad timing, and the force that the samples show with no alignment at all.
fn expect_force_alone(best: [i16], stroke: [i16]) {
  found = Best(best).compare(stroke).departures
  expect found.filter(d => d.difference is :during(_, :early | :late)) == []

  // `resampled` rounds to whole units and the package doesn't, so a zone this close can go either
  // way.
  rounding = 50.0 / F64(best.max() else panic("the best has samples"))
  for zone in 0..20 {
    force = plain_force(best, stroke, zone)
    here = found.filter(d => d.difference is :during(_, _) and d.from <= 5 * zone < d.to)
    if force.abs() < 5.0 - rounding { expect here == [] }
    if force.abs() > 5.0 + rounding {
      fault: Fault = if force > 0.0 { :force_high } else { :force_low }
      expect here.size == 1 and here[0].difference is :during(_, other) and other == fault
      expect here[0].amount >= force.abs() - rounding
    }
  }
}

// About one stretch in 10,000 is the very same curve as a peak that has moved, which is timing.
fn makes_a_moved_peak(best: [i16], stroke: [i16]) -> Bool {
  points = max(best.size, stroke.size)
  plain_compare.is_a_moved_peak(
    plain_compare.stretch(best, points),
    plain_compare.stretch(stroke, points),
  )
}

test "any harder or softer stretch is force there, in any unit and at any speed" (seed: u32) {
  var rng = random.new(seed)
  best = any_best(edit rng)
  stroke = with_any_stretch(best, 96, 1.0, edit rng)
  unit = [0.1, 1.0, 15.0][rng.below(3)]
  for size in [200, 140 + rng.below(160)] {
    (a, b) = (scaled(best, unit), resampled(scaled(stroke, unit), size))
    if not makes_a_moved_peak(a, b) { expect_force_alone(a, b) }
  }
}

test "a short stretch is force in a stroke that's also evenly harder or softer" (seed: u32) {
  var rng = random.new(seed)
  best = any_best(edit rng)
  stroke = with_any_stretch(best, 10, 0.25, edit rng)
  expect_force_alone(best, scaled(stroke, 0.5 + 1.5 * rng.float()))
}

test "a changed top is force in a stroke that's also evenly harder or softer" {
  stroke = each(
    harder_top(),
    trapezoid().map(force => min(force, 640)),
    with_added(trapezoid(), 85, 86, 200),
  )
  expect_force_alone(trapezoid(), scaled(stroke, each(0.5, 0.8, 0.9, 1.1, 1.25, 2.0)))
}

test "one wild sample changes only its own zone" (seed: u32, wild: i16) {
  var rng = random.new(seed)
  best = any_best(edit rng)
  var stroke = copy best
  stroke[rng.below(200)] = wild
  expect_force_alone(best, stroke)
  expect_force_alone(stroke, best)
}

test "a sensor's noise doesn't turn a long harder stretch into timing" {
  var rng = random.new(u64(each(0..20)))
  best = made_up.noisy_curve(Style {}, edit rng)
  stroke = with_added(made_up.noisy_curve(Style {}, edit rng), 120, 185, 160)
  expect faults(best, stroke) == Set.of([Fault.force_high])
}

test "a harder leg drive is just that at any effort, and leaves the effort alone" {
  (percent, pressure) = each((75, Pressure.steady), (95, Pressure.hard), (120, Pressure.hard))
  comparison = compared(at_effort(harder_legs(), percent), by_technique)
  expect_effort(comparison, percent)
  expect comparison.effort?.pressure == pressure
  expect in_words(comparison) == ["force high in the leg drive, 15 to 50, by 20.00"]
}

test "a softer leg drive in a steady stroke is just that" {
  comparison = compared(at_effort(with_added(best_at(100), 25, 50, -800), 75), by_technique)
  expect_effort(comparison, 75)
  expect in_words(comparison) == ["force low in the leg drive, 25 to 50, by 20.00"]
}

test "with technique off, a softer stroke with a harder leg drive is force alone" {
  expect in_words(compared(at_effort(harder_legs(), 70))) == [
    "force low in the catch, 5 to 15, by 9.00",
    "force low in the leg drive, 25 to 50, by 16.00",
    "force low in the body swing, 50 to 75, by 30.00",
    "force low in the finish, 75 to 95, by 16.50",
  ]
}

test "a catch that reads below zero is force low there, and leaves the effort alone" {
  comparison = compared(with_added(best_at(50), 0, 5, -400), by_technique)
  expect_effort(comparison, 50)
  expect in_words(comparison) == ["force low in the catch, 0 to 5, by 20.00"]
}

fn weak_catch() -> List<i16> {
  with_added(steep(), 0, 10, -1200).map(force => max(force, 0))
}

test "a weak catch is force low there at any effort, and high nowhere" {
  percent = each(40, 50, 60, 75, 90, 96, 100)
  comparison = Best(steep(), by_technique).compare(at_effort(weak_catch(), percent))
  expect_effort(comparison, percent)
  expect in_words(comparison) == ["force low in the catch, 0 to 10, by 30.00"]
}

test "a weak finish in a steady stroke is force low there" {
  comparison = Best(steep(), by_technique).compare(at_effort(weak_catch().reversed(), 75))
  expect_effort(comparison, 75)
  expect in_words(comparison) == ["force low in the finish, 90 to 100, by 30.00"]
}

// One stretch of up to 28% of the drive that can't be a peak that has moved. It either keeps out of
// the first and last tenths, or leaves the top of the curve alone.
fn with_a_clear_stretch(best: [i16], edit rng: random.Rng) -> List<i16> {
  if rng.chance(0.5) {
    return best[..22] + with_any_stretch(best[22..178], 56, 0.5, edit rng) + best[178..]
  }

  var stroke = with_any_stretch(best, 56, 0.5, edit rng)
  for at, edit force in stroke {
    is_top = best[max(at - 11, 0)..min(at + 12, 200)].any(near => near > 720)
    force = if is_top { best[at] } else { min(force, 720) }
  }

  stroke
}

// Expects the effort that was rowed, and the zones that the samples show at the best's effort. One
// curve may take twice as long, which loses none of its samples.
fn expect_its_shape(best: [i16], shape: [i16], edit rng: random.Rng) {
  effort = 20.0 + 180.0 * rng.float()
  (best_size, size) = [(200, 200), (200, 399), (399, 200)][rng.below(3)]
  judge = Best(resampled(scaled(best, 10.0), best_size), Options {
    technique: Technique { light_below: 1 },
  })

  comparison = judge.compare(resampled(scaled(shape, effort / 10.0), size))
  expect comparison.effort is some(found) and (found.percent - effort).abs() <= 0.5
  expect comparison.departures.filter(d => d.difference is :during(_, :early | :late)) == []
  longer = resampled(shape, max(best_size, size))
  for at, zone in comparison.zones {
    expect (zone.force - plain_force(best, longer, at)).abs() <= 0.2
  }
}

test "a stretch that's no larger than noise leaves the effort alone too" {
  best = peaked(0.425, false)
  shape = scaled(best[..80], 0.98) + best[80..]
  var rng = random.new(u64(each(0..10)))
  expect_its_shape(best, shape, edit rng)
}

test "any stretch shows as just that at any effort and speed, and leaves the effort alone" (
  seed: u32,
) {
  var rng = random.new(seed)
  best = any_best(edit rng)
  shape = with_a_clear_stretch(best, edit rng)
  expect_its_shape(best, shape, edit rng)
}

test "a dip that's too small to report doesn't spread a harder leg drive" {
  (from, to, depth) = each((90, 95, i16(100)), (92, 93, i16(401)))
  stroke = with_added(harder_legs(), from, to, -depth)
  expected: List<Text> = ["force high in the leg drive, 15 to 50, by 20.00"]
  expect in_words(compared(stroke)) == expected

  steady = compared(at_effort(stroke, 75), by_technique)
  expect_effort(steady, 75)
  expect in_words(steady) == expected
}

test "a lower tolerance shows a small dip too, and changes nothing else" {
  stroke = at_effort(with_added(harder_legs(), 85, 90, -160), 75)
  usual = compared(stroke, by_technique)
  expect_effort(usual, 75)
  expect in_words(usual) == ["force high in the leg drive, 15 to 50, by 20.00"]

  strict = compared(stroke, Options { ..by_technique, tolerances: Tolerances { force: 3.0 } })
  expect_effort(strict, 75)
  expect in_words(strict) == in_words(usual) + ["force low in the finish, 85 to 90, by 4.00"]
}

test "a harder leg drive and a weak finish are each in their own place" {
  stroke = with_added(harder_legs(), 80, 90, -400)
  percent = each(75, 100)
  expect in_words(compared(at_effort(stroke, percent), by_technique)) == [
    "force high in the leg drive, 15 to 50, by 20.00",
    "force low in the finish, 80 to 90, by 10.00",
  ]
}

test "a difference the other way that's too small to report moves no fault" (seed: u32) {
  var rng = random.new(seed)
  best = any_best(edit rng)
  (sign, width) = ([-1, 1][rng.below(2)], rng.between(20, 56))
  from = rng.between(22, 178 - width)
  pulled = with_added(best, from, from + width, i16(sign * rng.between(170, 400)))

  // It's anywhere, and is at most 4.5% of the peak over any twentieth of the drive.
  small_width = rng.between(1, 30)
  small_from = rng.below(201 - small_width)
  depth = rng.between(1, 360 / min(small_width, 10))
  shape = with_added(pulled, small_from, small_from + small_width, i16(-sign * depth))
  expect_force_alone(best, shape)
  expect_its_shape(best, shape, edit rng)
}

test "a change along a slope is force for up to half of the drive, and then timing" {
  (extra, force, timing) =
    each((i16(100), Fault.force_high, Fault.early), (i16(-100), Fault.force_low, Fault.late))
  best = peaked(0.7, false)
  expect faults(best, with_added(best, 20, 119, extra)) == Set.of([force])
  expect faults(best, with_added(best, 20, 120, extra)).has(timing)
}

test "a slow rise that rejoins the best is low force" {
  expect faults(trapezoid(14, 8), trapezoid(10, 8)) == Set.of([Fault.force_low])
}

test "a stretch that's too long, or runs from an end over the peak, is beyond the rule" {
  (from, to) = each((15, 55), (5, 40))
  stroke = with_added(best_at(100), from, to, 800)
  found = compared(at_effort(stroke, 75), by_technique).departures
  expect found.any(d => d.difference == :during(:body, :early))
  expect found.any(d => d.difference == :during(:body, :force_low))
}

test "the rule holds at the highest warp penalty, and is off at 0" {
  stroke = at_effort(harder_legs(), 75)
  highest = compared(stroke, Options { ..by_technique, warp_penalty: 100 })
  expect_effort(highest, 75)
  expect in_words(highest) == ["force high in the leg drive, 15 to 50, by 20.00"]

  free = compared(stroke, Options { ..by_technique, warp_penalty: 0 })
  expect_effort(free, 90)
  expect free.departures.any(d => d.difference == :during(:body, :early))
  expect free.departures.all(d => d.difference is :during(_, :early))
}
