import random
import ../demo/made_up { Style }
import ../tests/odd_curves
import ../tests/plain_compare
import ../tests/shapes { with_added }

test "the median is a sort's, whatever the guess" (seed: u32) {
  var rng = random.new(seed)
  odd = odd_curves.any_case(300, edit rng)
  var room = grid.Room {}, scratch = List<i16>()
  room.fill(odd.best, odd.stroke)
  curves = room.grid(odd.best, odd.stroke)
  peak = F64(odd.best.max() else panic("the best has samples"))
  expected = plain_compare.median_ratio(curves.best.forces, curves.stroke.forces, peak)
  for off in [0.001, 0.8, 1.0, 1.333_333, 1000.0] {
    expect median_ratio(curves, peak, off * (expected else 1.0), edit scratch) == expected
  }
}

test "ratios that are too close for their keys are still told apart" {
  best = List.filled_by(101, at => i16(32_000 + at * 37 % 101))
  var room = grid.Room {}, scratch = List<i16>()
  stroke = best.map(force => force + 1)
  room.fill(best, stroke)
  curves = room.grid(best, stroke)
  expect median_ratio(curves, 32_100.0, 1.0, edit scratch) == 32_051.0 / 32_050.0
}

test "a guess that's absurd still gives the median" {
  (best, stroke) = (List.filled(101, i16(100)), List.filled_by(101, at => i16(1 + at * 37 % 101)))
  var room = grid.Room {}, scratch = List<i16>()
  room.fill(best, stroke)
  guess = each(0.0, -1.0, 1e-300, 1e300, F64.infinity(), 0.0 / 0.0)
  expect median_ratio(room.grid(best, stroke), 100.0, guess, edit scratch) == 0.51
}

fn strength_of(best: [i16], stroke: [i16]) -> F64 {
  var room = grid.Room {}, totals = Totals {}
  room.fill(best, stroke)
  overall(room.grid(best, stroke), edit totals, proof_only(best))
}

// Sends each reading that isn't a pull to any depth, or else leaves it at zero.
fn sunk(curve: [i16], edit rng: random.Rng) -> List<i16> {
  share = rng.float()
  curve.map(force => if force == 0 and rng.chance(share) { i16(-rng.below(32_769)) } else { force })
}

test "how far below zero a reading is says nothing of strength" (seed: u32) {
  var rng = random.new(seed)
  samples = rng.between(100, 300)
  pulls = List.filled_by(2, _ => {
    style = Style { samples, peak: 100.0 + 2000.0 * rng.float(), lag: 0.05 * rng.normal() }
    made_up.noisy_curve(style, edit rng).map(force => max(force, 0))
  })

  expect strength_of(sunk(pulls[0], edit rng), sunk(pulls[1], edit rng))
    == strength_of(pulls[0], pulls[1])
}

// The blip adds less than 2% to a total, and a peak that's this round is held to within 1%.
test "a blip anywhere in either curve hardly changes the strength" (seed: u32) {
  var rng = random.new(seed)
  var pair = List.filled_by(2, _ => {
    made_up.curve(Style {
      samples: rng.between(160, 260),
      peak: 500.0 + 1000.0 * rng.float(),
      lag: 0.2 * (rng.float() - 0.5),
    })
  })

  without = strength_of(pair[0], pair[1])
  edit curve = pair[rng.below(2)]
  peak = curve.max() else panic("the curve has samples")
  (width, extra) = (rng.between(1, 3), i16(rng.between(-peak / 2, peak / 2)))
  from = rng.below(curve.size - width + 1)
  curve = with_added(curve, from, from + width, extra)
  expect (strength_of(pair[0], pair[1]) / without - 1.0).abs() < 0.025
}
