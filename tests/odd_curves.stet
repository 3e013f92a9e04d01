// Pairs of curves for checking the package against its plain version. They favor what a season of
// real strokes lacks: ties, extremes, tiny curves, and timing that's far off.
import random
import rowing { IdlePercent, Options, Technique, Tolerances }
import ../demo/made_up { Style }

pub data Case { best: List<i16>, stroke: List<i16>, options: Options }

pub fn any_case(longest: Int, edit rng: random.Rng) -> Case {
  kind = rng.below(kinds)
  var best = any_curve(kind, any_size(longest, edit rng), edit rng)
  if best.all(force => force <= 0) { best[rng.below(best.size)] = 1 }

  stroke = match rng.below(5) {
    0 => any_curve(rng.below(kinds), any_size(longest, edit rng), edit rng)
    1 => altered(best, edit rng)
    2 => any_curve(kind, best.size, edit rng)
    else => any_curve(kind, any_size(longest, edit rng), edit rng)
  }

  Case { best, stroke, options: any_options(edit rng) }
}

// The same case with more samples around each curve, and the option to leave them out.
pub fn recorded(odd: Case, edit rng: random.Rng) -> Case {
  idle_percent = IdlePercent(rng.below(21))
  Case {
    best: among_idle_samples(odd.best, idle_percent, edit rng),
    stroke: among_idle_samples(odd.stroke, idle_percent, edit rng),
    options: Options { ..odd.options, idle_percent },
  }
}

// Each end gets none, a few or many, and some are as high as an idle sample can be.
pub fn among_idle_samples(curve: [i16], percent: IdlePercent, edit rng: random.Rng) -> List<i16> {
  highest = i16(percent * (curve.max() else panic("a curve has samples")) / 100)
  forces = [highest, highest / 2, 0, -32_768]
  sides = List.filled_by(2, _ => {
    List.filled_by([0, 1, 2, rng.below(60)][rng.below(4)], _ => forces[rng.below(4)])
  })

  sides[0] + curve + sides[1]
}

fn any_size(longest: Int, edit rng: random.Rng) -> Int {
  if rng.chance(0.1) { rng.between(1, 5) } else { rng.between(1, longest) }
}

const kinds = 7

fn any_curve(kind: Int, size: Int, edit rng: random.Rng) -> List<i16> {
  match kind {
    0 => List.filled_by(size, _ => i16(rng.between(-32_768, 32_767)))
    1 => List.filled_by(size, _ => i16(rng.below(3)))
    2 => steps(size, edit rng)
    3 => List.filled(size, [i16(0), 1, -1, 500, 32_767, -32_768][rng.below(6)])
    else => arch(max(size, 2), edit rng)
  }
}

// Level stretches make many paths tie, and sudden jumps make the costs leap.
fn steps(size: Int, edit rng: random.Rng) -> List<i16> {
  var level: i16 = 0
  List.filled_by(size, _ => {
    if rng.chance(0.04) { level = i16(250 * rng.between(-1, 4)) }
    level
  })
}

fn arch(samples: Int, edit rng: random.Rng) -> List<i16> {
  style = Style {
    samples,
    peak: [8.0, 800.0, 800.0, 14_000.0][rng.below(4)] * (0.8 + 0.4 * rng.float()),
    lag: [0.0, 0.02, 0.08, 0.3][rng.below(4)] * (2.0 * rng.float() - 1.0),
    dip: if rng.chance(0.3) { rng.float() - 0.5 } else { 0.0 },
    dip_at: rng.float(),
    noise: [0.0, 0.3, 1.0, 4.0][rng.below(4)],
  }

  made_up.noisy_curve(style, edit rng)
}

// The same curve, but moved along, or weaker in one stretch or all over.
fn altered(curve: [i16], edit rng: random.Rng) -> List<i16> {
  shift = if rng.chance(0.5) { rng.between(-40, 40) } else { 0 }
  from = if rng.chance(0.3) { 0 } else { rng.below(curve.size) }
  to = if from == 0 { curve.size } else { rng.between(from, curve.size) }
  percent = rng.between(0, 10) * 10
  List.filled_by(curve.size, at => {
    force = Int(curve[(at + shift).clamp(0, curve.size - 1)])
    i16(if from <= at < to { force * percent / 100 } else { force })
  })
}

fn any_options(edit rng: random.Rng) -> Options {
  if rng.chance(0.6) { return Options {} }
  Options {
    tolerances: Tolerances {
      force: F64(rng.below(12)),
      drift: F64(rng.below(6)),
      time: F64(rng.below(12)),
    },
    warp_penalty: [0, 1, 5, 100, rng.below(101)][rng.below(5)],
  }
}

pub fn any_technique(edit rng: random.Rng) -> Technique {
  if rng.chance(0.5) { return Technique {} }
  Technique {
    light_below: [1, 100, 1 + rng.below(100)][rng.below(3)],
    hard_from: 1 + rng.below(200),
  }
}
