// Sets `compare` and a session against the plain version on the longest curves, where the narrow
// sums and the fixed-point positions come nearest to their limits. The plain table takes 2 GB.
import random
import rowing { Options, Technique, max_samples }
import ../demo/made_up { Style }
import ./checking { check_strokes }

fn smooth(samples: Size, lag: F64 = 0.0, dip: F64 = 0.0) -> List<i16> {
  made_up.curve(Style { samples, lag, dip, peak: 30_000.0 })
}

// Swings between the extremes of force, so that a position that's slightly off changes everything.
fn sawtooth(size: Size, delay: Int) -> List<i16> {
  List.filled_by(size, at => if (at + delay) % 7 < 3 { i16.max_value() } else { i16.min_value() })
}

// Strong but for a gap, which keeps every lane's total near the most that it can be.
fn plateau(gap_at: Int, force: i16) -> List<i16> {
  List.filled_by(max_samples, at => if gap_at <= at < gap_at + 500 { 0 } else { force })
}

// The longest recording, with its drive after this many idle samples.
fn recorded(before: Size, drive: [i16]) -> List<i16> {
  List.filled(before, i16(-30)) + drive + List.filled(max_samples - before - drive.size, i16(30))
}

fn noise(size: Size, edit rng: random.Rng) -> List<i16> {
  List.filled_by(size, _ => i16(rng.between(-32_768, 32_767)))
}

fn main() {
  var rng = random.new(1)
  check_strokes(smooth(max_samples), Options { warp_penalty: 100 }, [
    ("a stroke that's late enough for the whole table", smooth(max_samples - 1, lag: 0.05)),
    ("a dip, which needs the median", smooth(9973, dip: 0.2)),
  ])

  check_strokes(plateau(8000, 32_767), Options {}, [
    ("a gap that's within the narrow band", plateau(8020, 20_000)),
    ("a gap that's within the wide band", plateau(7950, 20_000)),
    ("the opposite force", plateau(8000, -32_768)),
  ])

  check_strokes(sawtooth(max_samples - 1, 0), Options {}, [
    ("a sawtooth", sawtooth(max_samples, 3)),
  ])

  // A short best stroke is stretched afresh for each length, and its total is kept for each.
  check_strokes(smooth(200), Options { warp_penalty: 1 }, [
    ("noise", noise(max_samples, edit rng)),
    ("a short stroke after the longest", smooth(180, lag: 0.03)),
    ("one sample after the longest", [i16(500)]),
    ("a middling stroke after short ones", noise(4001, edit rng)),
  ])

  check_strokes([3, 1], Options { warp_penalty: 0 }, [("free warping", smooth(max_samples))])

  check_strokes(smooth(max_samples), Options { technique: Technique {} }, [
    ("a late steady stroke", made_up.scaled(smooth(max_samples, lag: 0.05, dip: 0.2), 0.7)),
    ("a short light stroke after the longest", made_up.scaled(smooth(150), 0.2)),
  ])

  check_strokes(recorded(5000, smooth(200)), Options { idle_percent: 2 }, [
    ("a late drive that ends the longest recording", recorded(16_174, smooth(210, lag: 0.05))),
    ("a long drive that starts the longest recording", recorded(0, smooth(4001, dip: 0.2))),
  ])
}
