// Times `align` beside the row-by-row version, and then the longest curves.
import random
import rowing { Best, CurveError, max_samples }
import ../demo/made_up { Style }
import ../tests/plain

// The work returns a number from its answer, so that it can't be skipped.
fn time(title: Str, work: fn() -> Int fails CurveError) {
  start = Clock.monotonic()
  digest = work()
  Console.print("{title}: {Clock.monotonic() - start} (digest {digest})")
}

fn main() {
  var rng = random.new(1)
  best = made_up.noisy_curve(Style {}, edit rng)
  strokes = made_up.session(5000, edit rng)
  time(
    "{strokes.size} alignments",
    () => strokes.map(one => rowing.align(best, one, 100).cost).sum(),
  )
  time("the same, row by row", () => strokes.map(one => plain.align(best, one, 100).cost).sum())

  longest = made_up.curve(Style { samples: max_samples })
  late = made_up.curve(Style { samples: max_samples, lag: 0.05 })
  time("aligning the longest curves", () => rowing.align(longest, late, 100).cost)
  time("comparing them", () => Best(longest).compare(late).path.size)
}
