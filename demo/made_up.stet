// Made-up force curves, in newtons, for the demo, the tests and the timing.
import math { pi }
import random

// How a stroke is rowed. The defaults are a smooth drive that peaks a little before the middle.
pub data Style {
  samples: Size = 200,
  peak: F64 = 800.0,
  lag: F64 = 0.0,     // How late the middle of the drive comes, as a fraction of the drive.
  dip: F64 = 0.0,     // The depth of a hole in the curve, as a fraction of the peak.
  dip_at: F64 = 0.6,  // Where that hole is, as a fraction of the drive.
  noise: F64 = 1.0,   // A sensor's noise in a noisy curve, in percent of the peak.
}

pub fn curve(style: Style = Style {}) -> List<i16> {
  List.filled_by(style.samples, at => rounded(force_at(style, at)))
}

pub fn noisy_curve(style: Style, edit rng: random.Rng) -> List<i16> {
  List.filled_by(
    style.samples,
    at => rounded(force_at(style, at) + style.noise * style.peak * rng.normal() / 100.0),
  )
}

// The same stroke, rowed evenly harder or softer.
pub fn scaled(stroke: [i16], factor: F64) -> List<i16> {
  stroke.map(force => rounded(F64(force) * factor))
}

// A rower who tires. The drive gets slower, and in the second half of the session a hole opens
// where the body should take over from the legs.
pub fn session(strokes: Size, edit rng: random.Rng) -> List<List<i16>> {
  List.filled_by(strokes, number => {
    tiredness = F64(number) / F64(strokes)
    style = Style {
      samples: 190 + 24 * number / strokes + rng.below(13),
      peak: 800.0 + 15.0 * rng.normal(),
      lag: 0.015 * rng.normal(),
      dip: max(0.0, tiredness - 0.3) * 0.25,
    }

    noisy_curve(style, edit rng)
  })
}

// One rower's best stroke, and the strokes of a session.
pub data Outing { best: List<i16>, strokes: List<List<i16>> }

// The strokes have 160 to 260 samples and vary in strength and timing, and one in four has a harder
// or softer stretch. `roughness` multiplies the noise and the changes of timing.
pub fn outing(strokes: Size, roughness: F64, edit rng: random.Rng) -> Outing {
  usual = Style {
    samples: rng.between(160, 260),
    peak: 600.0 + 500.0 * rng.float(),
    lag: 0.02 * rng.normal(),
    noise: roughness,
  }

  Outing {
    best: noisy_curve(usual, edit rng),
    strokes: List.filled_by(
      strokes,
      _ => noisy_curve(varied(usual, roughness, edit rng), edit rng),
    ),
  }
}

fn varied(usual: Style, roughness: F64, edit rng: random.Rng) -> Style {
  depth = (0.08 + 0.17 * rng.float()) * if rng.chance(0.5) { 1.0 } else { -1.0 }
  Style {
    ..usual,
    samples: rng.between(160, 260),
    peak: usual.peak * (1.0 + 0.06 * rng.normal()),
    lag: usual.lag + 0.02 * roughness * rng.normal(),
    dip: if rng.chance(0.25) { depth } else { 0.0 },
    dip_at: 0.15 + 0.7 * rng.float(),
  }
}

fn force_at(style: Style, at: Int) -> F64 {
  time = F64(at) / F64(style.samples - 1)
  progress = time - style.lag * (pi * time).sin()
  arch = (pi * progress.abs().pow(0.8)).sin().abs().pow(1.2)
  hole = style.dip * (-((progress - style.dip_at) / 0.07).powi(2)).exp()
  style.peak * (arch - hole)
}

pub fn rounded(force: F64) -> i16 {
  i16(force.round().to_int() else panic("a made-up force isn't finite"))
}
