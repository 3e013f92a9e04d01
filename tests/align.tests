import random
import rowing
import ./plain
import ./shapes { Curve }

test "any two curves align as in the plain version" (best: Curve, stroke: Curve, penalty: u16) {
  expect rowing.align(best, stroke, penalty) == plain.align(best, stroke, penalty)
}

// With only three levels of force, ties are everywhere.
test "ties fall as in the plain version, for every size up to three blocks" {
  var rng = random.new(1)
  for best_size in 1..=50 {
    for stroke_size in 1..=50 {
      best = List.filled_by(best_size, _ => i16(rng.below(3)))
      stroke = List.filled_by(stroke_size, _ => i16(rng.below(3)))
      penalty = u16(rng.below(3))
      expect rowing.align(best, stroke, penalty) == plain.align(best, stroke, penalty)
    }
  }
}

test "long curves of any forces align as in the plain version" (seed: u32, penalty: u16) {
  var rng = random.new(seed)
  best = List.filled_by(1 + rng.below(250), _ => i16(rng.below(65_536) - 32_768))
  stroke = List.filled_by(1 + rng.below(250), _ => i16(rng.below(65_536) - 32_768))
  expect rowing.align(best, stroke, penalty) == plain.align(best, stroke, penalty)
}

test "the greatest differences and penalty don't overflow" {
  long = List.filled(rowing.max_samples, i16.max_value())
  short = List.filled(each(1, 17), i16.min_value())
  expect rowing.align(long, short, 65_535) == plain.align(long, short, 65_535)
  expect rowing.align(short, long, 65_535) == plain.align(short, long, 65_535)
}

test "a curve aligns with itself sample for sample, at no cost" (curve: Curve, penalty: u16) {
  alignment = rowing.align(curve, curve, penalty)
  expect alignment.cost == 0
  expect alignment.path == List.filled_by(curve.size, i => rowing.Pair { best: i, stroke: i })
}

test "a curve that's empty or too long is refused" {
  long = List.filled(16_385, i16(1))
  expect rowing.align([], [1]) fails :empty
  expect rowing.align([1], []) fails :empty
  expect rowing.align(long, [1]) fails :too_long(16_385)
  expect rowing.align([1], long) fails :too_long(16_385)
}
