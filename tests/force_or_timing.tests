// Whether a difference is reported as force or as timing.
import math { pi }
import random
import rowing { Best, Fault, Habit, Options, Technique }
import ../demo/made_up { Style, rounded, scaled }
import ./helpers { session_of }
import ./plain_compare
import ./shapes { with_added }

// Rises by `rise` a sample, holds at 800, and falls by `fall` a sample.
fn trapezoid(rise: Int = 10, fall: Int = 8) -> List<i16> {
  List.filled_by(200, i => i16(min(min(rise * i, 800), fall * (199 - i))))
}

// It's harder at the end of the leg drive, over the top of the curve.
fn harder_top() -> List<i16> { with_added(trapezoid(), 70, 100, 160) }

// The same stroke, rowed evenly slower or quicker.
fn resampled(curve: [i16], size: Size) -> List<i16> {
  List.filled_by(size, at => {
    position = F64(at * (curve.size - 1)) / F64(size - 1)
    i = min(at * (curve.size - 1) / (size - 1), curve.size - 2)
    rounded(F64(curve[i]) + (position - F64(i)) * (F64(curve[i + 1]) - F64(curve[i])))
  })
}

fn expect_departures(best: [i16], stroke: [i16], expected: [(Str, Int, Int, F64)]) {
  found = Best(best).compare(stroke).departures
  expect found.map(d => ("{d.difference}", d.from, d.to)) == expected.map(e => ("{e.0}", e.1, e.2))
  for at, departure in found { expect (departure.amount - expected[at].3).abs() <= 0.5 }
}

test "a harder leg drive is just that, in any unit" {
  unit = each(1.0, 0.05, 30.0)
  expect_departures(scaled(trapezoid(), unit), scaled(harder_top(), unit), [
    ("force high in the leg drive", 35, 50, 20.0),
  ])
}

test "a smooth bump on an arch is high force in its own phase" {
  best = List.filled_by(200, i => rounded(800.0 * (pi * F64(i) / 199.0).sin()))
  var stroke = copy best
  for i in 60..=100 {
    stroke[i] += rounded(160.0 * (pi * F64(i - 60) / 40.0).sin())
  }

  found = Best(best).compare(stroke).departures
  expect found.map(d => d.difference) == [:during(:legs, :force_high)]
  expect found[0].from >= 30 and found[0].to <= 50
}

test "a flattened top is low force" {
  expect_departures(trapezoid(), trapezoid().map(force => min(force, 640)), [
    ("force low in the leg drive", 35, 50, 20.0),
    ("force low in the body swing", 50, 55, 14.5),
  ])
}

test "one tall sample in either curve is no departure" {
  spiked = with_added(trapezoid(), 85, 86, 200)
  expect_departures(trapezoid(), spiked, [])
  expect_departures(spiked, trapezoid(), [])
}

test "a harder leg drive in a slower stroke is just those two" {
  expect_departures(trapezoid(), resampled(harder_top(), 250), [
    ("slower drive", 0, 100, 25.0),
    ("force high in the leg drive", 35, 50, 20.0),
  ])
}

test "an evenly harder stroke is force alone" {
  expect_departures(trapezoid(), scaled(trapezoid(), 1.5), [
    ("force high in the catch", 5, 15, 15.3),
    ("force high in the leg drive", 15, 50, 50.0),
    ("force high in the body swing", 50, 75, 47.25),
    ("force high in the finish", 75, 95, 22.25),
  ])
}

test "a later peak is timing alone" {
  found = Best(trapezoid()).compare(trapezoid(8, 10)).departures.map(d => d.difference)
  expect found.has(:during(:legs, :late)) and found.has(:during(:body, :late))
  expect found.all(difference => difference is :during(_, :late))
}

test "a harder leg drive becomes one habit" {
  expect session_of(Best(trapezoid()), List.filled(10, harder_top())).recurring()
    == [Habit { difference: :during(:legs, :force_high), strokes: 10, mean_amount: 20.0 }]
}

// A triangle or a smooth arch, whose peak of 800 comes at a fraction of the drive.
fn peaked(peak_at: F64, is_smooth: Bool) -> List<i16> {
  List.filled_by(200, i => {
    time = F64(i) / 199.0
    height = min(time / peak_at, (1.0 - time) / (1.0 - peak_at))
    rounded(800.0 * if is_smooth { (height * pi / 2.0).sin() } else { height })
  })
}

fn any_best(edit rng: random.Rng) -> List<i16> {
  match rng.below(3) {
    0 => made_up.noisy_curve(Style {}, edit rng)
    1 => trapezoid(8 + rng.below(20), 8 + rng.below(20))
    else => peaked(0.2 + 0.5 * rng.float(), rng.below(2) == 0)
  }
}

// Pulls harder or softer anywhere in the drive, for up to `widest` samples and by up to `most` of
// the peak. The change is a step, a smooth bump or a share of the force.
fn with_any_stretch(
  take curve: List<i16>,
  widest: Int,
  most: F64,
  edit rng: random.Rng,
) -> List<i16> {
  width = 1 + rng.below(widest)
  from = rng.below(curve.size - width + 1)
  share = most * (2.0 * rng.float() - 1.0)
  form = rng.below(3)
  for i in 0..width {
    bump = (pi * F64(i + 1) / F64(width + 1)).sin()
    base = [800.0, 800.0 * bump, F64(curve[from + i]).abs()][form]
    curve[from + i] += rounded(share * base)
  }

  curve
}

// The mean difference in a twentieth of the drive, sample for sample, in percent of the best's
// peak.
fn plain_force(best: [i16], stroke: [i16], zone: Int) -> F64 {
  size = max(best.size, stroke.size)
  (a, b) = (resampled(best, size), resampled(stroke, size))
  here = List.filled_by(size, i => i).filter(i => i * 20 / size == zone)
  peak = best.max() else panic("the best has samples")
  100.0 * F64(here.sum(i => Int(b[i]) - a[i])) / F64(here.size * peak)
}

// Expects no bad timing, and the force that the samples show with no alignment at all.
fn expect_force_alone(best: [i16], stroke: [i16]) {
  found = Best(best).compare(stroke).departures
  expect found.filter(d => d.difference is :during(_, :early | :late)) == []

  // `resampled` rounds to whole units and the package doesn't, so a zone this close can go either
  // way.
  rounding = 50.0 / F64(best.max() else panic("the best has samples"))
  for zone in 0..20 {
    force = plain_force(best, stroke, zone)
    here = found.filter(d => d.difference is :during(_, _) and d.from <= 5 * zone < d.to)
    if force.abs() < 5.0 - rounding { expect here == [] }
    if force.abs() > 5.0 + rounding {
      fault: Fault = if force > 0.0 { :force_high } else { :force_low }
      expect here.size == 1 and here[0].difference is :during(_, other) and other == fault
      expect here[0].amount >= force.abs() - rounding
    }
  }
}

// About one stretch in 10,000 is the very same curve as a peak that has moved, which is timing.
fn makes_a_moved_peak(best: [i16], stroke: [i16]) -> Bool {
  points = max(best.size, stroke.size)
  plain_compare.is_a_moved_peak(
    plain_compare.stretch(best, points),
    plain_compare.stretch(stroke, points),
  )
}

test "any harder or softer stretch is force there, in any unit and at any speed" (seed: u32) {
  var rng = random.new(seed)
  best = any_best(edit rng)
  stroke = with_any_stretch(best, 96, 1.0, edit rng)
  unit = [0.1, 1.0, 15.0][rng.below(3)]
  for size in [200, 140 + rng.below(160)] {
    (a, b) = (scaled(best, unit), resampled(scaled(stroke, unit), size))
    if not makes_a_moved_peak(a, b) { expect_force_alone(a, b) }
  }
}

test "a short stretch is force in a stroke that's also evenly harder or softer" (seed: u32) {
  var rng = random.new(seed)
  best = any_best(edit rng)
  stroke = with_any_stretch(best, 10, 0.25, edit rng)
  expect_force_alone(best, scaled(stroke, 0.5 + 1.5 * rng.float()))
}

test "a changed top is force in a stroke that's also evenly harder or softer" {
  stroke = each(
    harder_top(),
    trapezoid().map(force => min(force, 640)),
    with_added(trapezoid(), 85, 86, 200),
  )
  expect_force_alone(trapezoid(), scaled(stroke, each(0.5, 0.8, 0.9, 1.1, 1.25, 2.0)))
}

// One stretch of up to 28% of the drive that can't be a peak that has moved. It either keeps out of
// the first and last tenths, or leaves the top of the curve alone.
fn with_a_clear_stretch(best: [i16], edit rng: random.Rng) -> List<i16> {
  if rng.chance(0.5) {
    return best[..22] + with_any_stretch(best[22..178], 56, 0.5, edit rng) + best[178..]
  }

  var stroke = with_any_stretch(best, 56, 0.5, edit rng)
  for at, edit force in stroke {
    is_top = best[max(at - 11, 0)..min(at + 12, 200)].any(near => near > 720)
    force = if is_top { best[at] } else { min(force, 720) }
  }

  stroke
}

// Expects the effort that was rowed, and the zones that the samples show at the best's effort. One
// curve may take twice as long, which loses none of its samples.
fn expect_its_shape(best: [i16], shape: [i16], edit rng: random.Rng) {
  effort = 20.0 + 180.0 * rng.float()
  (best_size, size) = [(200, 200), (200, 399), (399, 200)][rng.below(3)]
  judge = Best(resampled(scaled(best, 10.0), best_size), Options {
    technique: Technique { light_below: 1 },
  })

  comparison = judge.compare(resampled(scaled(shape, effort / 10.0), size))
  expect comparison.effort is some(found) and (found.percent - effort).abs() <= 0.5
  expect comparison.departures.filter(d => d.difference is :during(_, :early | :late)) == []
  longer = resampled(shape, max(best_size, size))
  for at, zone in comparison.zones {
    expect (zone.force - plain_force(best, longer, at)).abs() <= 0.2
  }
}

test "a stretch that's no larger than noise leaves the effort alone too" {
  best = peaked(0.425, false)
  shape = scaled(best[..80], 0.98) + best[80..]
  var rng = random.new(u64(each(0..10)))
  expect_its_shape(best, shape, edit rng)
}

test "any stretch shows as just that at any effort and speed, and leaves the effort alone" (
  seed: u32,
) {
  var rng = random.new(seed)
  best = any_best(edit rng)
  shape = with_a_clear_stretch(best, edit rng)
  expect_its_shape(best, shape, edit rng)
}

test "a difference the other way that's too small to report moves no fault" (seed: u32) {
  var rng = random.new(seed)
  best = any_best(edit rng)
  (sign, width) = ([-1, 1][rng.below(2)], rng.between(20, 56))
  from = rng.between(22, 178 - width)
  pulled = with_added(best, from, from + width, i16(sign * rng.between(170, 400)))

  // It's anywhere, and is at most 4.5% of the peak over any twentieth of the drive.
  small_width = rng.between(1, 30)
  small_from = rng.below(201 - small_width)
  depth = rng.between(1, 360 / min(small_width, 10))
  shape = with_added(pulled, small_from, small_from + small_width, i16(-sign * depth))
  expect_force_alone(best, shape)
  expect_its_shape(best, shape, edit rng)
}

test "one wild sample changes only its own zone" (seed: u32, wild: i16) {
  var rng = random.new(seed)
  best = any_best(edit rng)
  var stroke = copy best
  stroke[rng.below(200)] = wild
  expect_force_alone(best, stroke)
  expect_force_alone(stroke, best)
}

fn faults(best: [i16], stroke: [i16]) -> Set<Fault> {
  var found = Set<Fault>()
  for departure in Best(best).compare(stroke).departures {
    if departure.difference is :during(_, fault) { found.add(fault) }
  }

  found
}

// The longer side of such a stroke is a multiple of the best's, which mustn't pass for strength.
test "a peak that has moved is timing, at any strength and speed" {
  (peak_at, is_smooth) = (each(0.3, 0.45, 0.6), each(false, true))
  (shift, fault) = each((0.12, Fault.late), (-0.12, Fault.early))
  best = peaked(peak_at, is_smooth)
  stroke = resampled(peaked(peak_at + shift, is_smooth), each(160, 200, 250))
  expect faults(best, stroke).has(fault)
  for strength in [0.6, 0.9, 1.1, 1.5] { expect faults(best, scaled(stroke, strength)).has(fault) }
}

fn expect_timing(best: [i16], stroke: [i16], fault: Fault) {
  for technique in [none, Technique { light_below: 1 }] {
    found = Best(best, Options { technique }).compare(stroke).departures
    expect found.any(d => d.difference is :during(_, other) and other == fault)
    expect found.all(
      d => d.difference is not :during(_, other)
        or other is :force_high | :force_low
        or other == fault
    )
  }
}

// At 117%, its longer side is the best's own.
test "a sharp peak that comes early is early in the leg drive, at every strength" {
  (best, stroke) = (peaked(0.3, false), scaled(peaked(0.18, false), each(0.6, 1.0, 1.17, 1.2, 1.5)))
  expect_timing(best, stroke, :early)
  options = Options { technique: each(none, Technique {}) }
  expect Best(best, options)
    .compare(stroke).departures
    .any(d => d.difference == :during(:legs, :early))
}

test "any sharp peak that has moved is timing, at any strength and speed" (seed: u32) {
  var rng = random.new(seed)
  (peak_at, shift) =
    (0.3 + 0.4 * rng.float(), [-1.0, 1.0][rng.below(2)] * (0.06 + 0.12 * rng.float()))
  moved = peak_at + shift

  // The hardest strengths are those that lay one side of the stroke on the best's.
  hardest = [moved / peak_at, (1.0 - moved) / (1.0 - peak_at)][rng.below(2)]
  strength = [hardest, 0.4 + 1.6 * rng.float()][rng.below(2)]
  stroke =
    resampled(scaled(peaked(moved, false), strength), [200, 140 + rng.below(160)][rng.below(2)])
  expect_timing(peaked(peak_at, false), stroke, if shift > 0.0 { :late } else { :early })
}

test "a sharp peak that has moved is timing even if both curves start and end at rest" {
  rest = List.filled(each(15, 30, 45), i16(0))
  (peak_at, moved, fault) = each((0.3, 0.18, Fault.early), (0.7, 0.82, Fault.late))
  stroke = scaled(peaked(moved, false), each(0.6, 0.8, 1.5))
  expect_timing(rest + peaked(peak_at, false) + rest, rest + stroke + rest, fault)
}

test "a late stroke with a changed top has bad force only there" {
  (from, to, extra) = each((105, 106, i16(200)), (95, 125, i16(160)))
  comparison = Best(trapezoid()).compare(with_added(trapezoid(8, 10), from, to, extra))
  expect comparison.departures.any(d => d.difference == :during(:legs, :late))
  expect comparison.departures.any(d => d.difference == :during(:body, :late))
  for d in comparison.departures {
    expect d.difference is :during(_, :late)
      or (d.difference is :during(_, :force_high) and d.from >= 35 and d.to <= 55)
  }
}

test "a change along a slope is force for up to half of the drive, and then timing" {
  (extra, force, timing) =
    each((i16(100), Fault.force_high, Fault.early), (i16(-100), Fault.force_low, Fault.late))
  best = peaked(0.7, false)
  expect faults(best, with_added(best, 20, 119, extra)) == Set.of([force])
  expect faults(best, with_added(best, 20, 120, extra)).has(timing)
}

test "a slow rise that rejoins the best is low force" {
  expect faults(trapezoid(14, 8), trapezoid(10, 8)) == Set.of([Fault.force_low])
}

test "a sensor's noise doesn't turn a long harder stretch into timing" {
  var rng = random.new(u64(each(0..20)))
  best = made_up.noisy_curve(Style {}, edit rng)
  stroke = with_added(made_up.noisy_curve(Style {}, edit rng), 120, 185, 160)
  expect faults(best, stroke) == Set.of([Fault.force_high])
}
