import random
import rowing { Best, Difference, Options, Pair, Tolerances, Zone }
import ../demo/made_up { Style }
import ./plain_compare
import ./shapes { Curve }

test "a stroke compared with itself differs nowhere" (rest: List<i16>, options: Options) {
  curve = rest + [i16(1)]
  comparison = Best(curve, options).compare(curve)
  expect comparison.departures == []
  expect comparison.zones == [Zone { force: 0.0, drift: 0.0 }; 20]
  expect comparison.shape_distance == 0.0 and comparison.extra_time == 0.0

  // Each sample is paired with itself, unless it was left out.
  end = curve.size - 1
  ends = options.idle_percent.map(percent => plain_compare.ends_of_drive(curve, percent))
  (first, last) = ends else (0, end)
  expect comparison.path
    == List.filled_by(first, i => Pair { best: 0, stroke: i })
      + List.filled_by(curve.size, i => Pair { best: i, stroke: i.clamp(first, last) })
      + List.filled_by(end - last, i => Pair { best: end, stroke: last + 1 + i })
}

test "any two curves give finite numbers" (rest: List<i16>, stroke: Curve, options: Options) {
  comparison = Best(rest + [i16(1)], options).compare(stroke)
  expect comparison.zones.all(zone => zone.force.is_finite() and zone.drift.abs() <= 100.0)
  expect comparison.shape_distance.is_finite()
}

test "force is in percent of the best's peak, and time in percent of its duration" {
  comparison = Best(List.filled(40, i16(200))).compare(List.filled(50, i16(150)))
  expect comparison.zones == [Zone { force: -25.0, drift: 0.0 }; 20]
  expect comparison.extra_time == 25.0 and comparison.shape_distance == 0.0
}

test "drift is in percent of the drive, and is placed by the best stroke" {
  block = List.filled(40, i16(500))
  best = List.filled(20, i16(0)) + block + List.filled(41, i16(0))
  later = List.filled(30, i16(0)) + block + List.filled(31, i16(0))
  comparison = Best(best).compare(later)
  expect comparison.zones[4..11].all(zone => zone == Zone { force: 0.0, drift: 10.0 })
  expect comparison.zones[19].drift == 0.0
  expect comparison.shape_distance == 20.0 * 25.0 / 101.0
  expect Best(later).compare(best).zones[6..13].all(zone => zone.drift == -10.0)
}

test "pulling harder or softer isn't drift, at any speed" {
  style = Style { peak: each(400.0, 700.0, 900.0, 1600.0), samples: each(140, 200, 290) }
  zones = Best(made_up.curve()).compare(made_up.curve(style)).zones
  expect zones.all(zone => zone.drift == 0.0)
  expect (zones[8].force - (style.peak - 800.0) / 8.0).abs() < 1.0
}

test "a slower or quicker stroke doesn't differ in force" {
  (best_size, stroke_size) = each((200, 100), (200, 201), (200, 400), (30, 24), (30, 37))
  best = Best(made_up.curve(Style { samples: best_size }))
  zones = best.compare(made_up.curve(Style { samples: stroke_size })).zones
  expect zones.all(zone => zone.force.abs() < 1.0 and zone.drift == 0.0)
}

fn differences(style: Style, options: Options = Options {}) -> List<Difference> {
  var rng = random.new(7)
  best = Best(made_up.noisy_curve(Style {}, edit rng), options)
  best.compare(made_up.noisy_curve(style, edit rng)).departures.map(found => found.difference)
}

test "a sensor's noise isn't a departure" {
  expect differences(Style { samples: each(190..=210) }) == []
}

test "a change of speed is reported as just that" {
  expect differences(Style { samples: 250 }) == [:slower]
  expect differences(Style { samples: 160 }) == [:quicker]
}

test "a dip is low force in its own phase, at any speed" {
  samples = each(160, 200, 250)
  (dip_at, phase) =
    each((0.3, rowing.Phase.legs), (0.62, rowing.Phase.body), (0.85, rowing.Phase.finish))
  found = differences(Style { samples, dip: 0.15, dip_at })
  expect found.filter(difference => difference is :during(_, _)) == [:during(phase, :force_low)]
}

test "a peak that comes late or early is drift, and not force" {
  (lag, fault) = each((0.07, rowing.Fault.late), (-0.07, rowing.Fault.early))
  found = differences(Style { samples: each(192, 200, 208), lag })
  expect found.has(:during(:legs, fault)) and found.has(:during(:body, fault))
  expect found.all(difference => difference is :during(_, other) and other == fault)
}

test "the options change what's reported" {
  dipped = Style { dip: 0.15, dip_at: 0.62 }
  expect differences(dipped, Options { tolerances: Tolerances { force: 20.0 } }) == []
  expect differences(dipped, Options { warp_penalty: 0 }) == [:during(:body, :early)]
}

test "a stroke with no force can be compared, but can't be the best" {
  expect Best([100]).compare([0, 0]).zones == [Zone { force: -100.0, drift: 0.0 }; 20]
  expect Best([0, -3, 0]) fails :no_force
}

test "a curve that's empty or too long is refused" {
  long = List.filled(16_385, i16(1))
  expect Best([]) fails :empty
  expect Best(long) fails :too_long(16_385)
  expect Best([1]).compare([]) fails :empty
  expect Best([1]).compare(long) fails :too_long(16_385)
}
