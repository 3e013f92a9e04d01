// Made-up force curves, in newtons, for the demo, the tests and the timing.
import math { pi }
import random

// How a stroke is rowed. The defaults are a smooth drive that peaks a little before the middle.
pub data Style {
  samples: Size = 200,
  peak: F64 = 800.0,
  lag: F64 = 0.0,     // How late the middle of the drive comes, as a fraction of the drive.
  dip: F64 = 0.0,     // The depth of a hole in the curve, as a fraction of the peak.
  dip_at: F64 = 0.6,  // Where that hole is, as a fraction of the drive.
}

pub fn curve(style: Style = Style {}) -> List<i16> {
  List.filled_by(style.samples, at => rounded(force_at(style, at)))
}

// Adds a sensor's noise, of about 1% of the peak.
pub fn noisy_curve(style: Style, edit rng: random.Rng) -> List<i16> {
  List.filled_by(
    style.samples,
    at => rounded(force_at(style, at) + style.peak * rng.normal() / 100.0),
  )
}

// A rower who tires. The drive gets slower, and in the second half of the session a hole opens
// where the body should take over from the legs.
pub fn session(strokes: Size, edit rng: random.Rng) -> List<List<i16>> {
  List.filled_by(strokes, number => {
    tiredness = F64(number) / F64(strokes)
    style = Style {
      samples: 190 + 24 * number / strokes + rng.below(13),
      peak: 800.0 + 15.0 * rng.normal(),
      lag: 0.015 * rng.normal(),
      dip: max(0.0, tiredness - 0.3) * 0.25,
    }

    noisy_curve(style, edit rng)
  })
}

fn force_at(style: Style, at: Int) -> F64 {
  time = F64(at) / F64(style.samples - 1)
  progress = time - style.lag * (pi * time).sin()
  arch = (pi * progress.abs().pow(0.8)).sin().abs().pow(1.2)
  hole = style.dip * (-((progress - style.dip_at) / 0.07).powi(2)).exp()
  style.peak * (arch - hole)
}

fn rounded(force: F64) -> i16 {
  i16(force.round().to_int() else panic("a made-up force isn't finite"))
}
