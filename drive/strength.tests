import random
import ../tests/odd_curves
import ../tests/plain_compare

test "the median is a sort's, whatever the guess" (seed: u32) {
  var rng = random.new(seed)
  odd = odd_curves.any_case(300, edit rng)
  var room = grid.Room {}, scratch = List<i16>()
  room.fill(odd.best, odd.stroke)
  curves = room.grid(odd.best, odd.stroke)
  peak = F64(odd.best.max() else panic("the best has samples"))
  expected = plain_compare.median_ratio(curves.best.forces, curves.stroke.forces, peak)
  for off in [0.001, 0.8, 1.0, 1.333_333, 1000.0] {
    expect median_ratio(curves, peak, off * (expected else 1.0), edit scratch) == expected
  }
}

test "ratios that are too close for their keys are still told apart" {
  best = List.filled_by(101, at => i16(32_000 + at * 37 % 101))
  var room = grid.Room {}, scratch = List<i16>()
  stroke = best.map(force => force + 1)
  room.fill(best, stroke)
  curves = room.grid(best, stroke)
  expect median_ratio(curves, 32_100.0, 1.0, edit scratch) == 32_051.0 / 32_050.0
}

test "a guess that's absurd still gives the median" {
  (best, stroke) = (List.filled(101, i16(100)), List.filled_by(101, at => i16(1 + at * 37 % 101)))
  var room = grid.Room {}, scratch = List<i16>()
  room.fill(best, stroke)
  guess = each(0.0, -1.0, 1e-300, 1e300, F64.infinity(), 0.0 / 0.0)
  expect median_ratio(room.grid(best, stroke), 100.0, guess, edit scratch) == 0.51
}
