import random
import rowing { Best, Session }
import ../demo/made_up
import ./odd_curves
import ./plain_session { habits_of, worst_amounts }
import ./shapes { Curve }

fn expect_the_plain_answer(best: [i16], stroke: [i16], options: Options) {
  (fast, slow) = (Best(best, options).compare(stroke), compare(best, stroke, options))
  expect fast == slow
  expect is_identical(fast, slow)
}

test "any two curves compare as in the plain version" (
  rest: List<i16>,
  stroke: Curve,
  options: Options,
) {
  expect_the_plain_answer(rest + [i16(1)], stroke, options)
}

test "odd curves compare as in the plain version" (seed: u32) {
  var rng = random.new(seed)
  odd = odd_curves.any_case(200, edit rng)
  expect_the_plain_answer(odd.best, odd.stroke, odd.options)
  technique = odd_curves.any_technique(edit rng)
  expect_the_plain_answer(odd.best, odd.stroke, Options { ..odd.options, technique })
}

test "odd curves among idle samples compare as in the plain version" (seed: u32) {
  var rng = random.new(seed)
  odd = odd_curves.recorded(odd_curves.any_case(200, edit rng), edit rng)
  expect_the_plain_answer(odd.best, odd.stroke, odd.options)
  technique = odd_curves.any_technique(edit rng)
  expect_the_plain_answer(odd.best, odd.stroke, Options { ..odd.options, technique })
}

test "a rower's strokes compare as in the plain version" (seed: u32) {
  var rng = random.new(seed)
  outing = made_up.outing(1, 3.0 * rng.float(), edit rng)
  expect_the_plain_answer(outing.best, outing.strokes[0], Options {})
  stroke = made_up.scaled(outing.strokes[0], 1.3 * rng.float())
  expect_the_plain_answer(outing.best, stroke, Options { technique: Technique {} })
}

test "a session's habits are those of its comparisons" (seed: u32, min_percent: rowing.Percent) {
  var rng = random.new(seed)
  outing = made_up.outing(rng.below(12), 3.0 * rng.float(), edit rng)
  var session = Session(Best(outing.best))
  compared = outing.strokes.map(stroke => session.add(stroke))
  for difference, amounts in worst_amounts(compared) {
    expect session.strokes_with(difference) == amounts.size
  }

  expect session.recurring(min_percent) == habits_of(compared, min_percent)
}

test "no earlier stroke affects a session's comparison" (seed: u32) {
  var rng = random.new(seed)
  first = odd_curves.any_case(300, edit rng)
  best = Best(first.best, first.options)
  judge = Best(first.best, Options { ..first.options, technique: Technique {} })
  trimmer = Best(first.best, Options { ..first.options, idle_percent: rng.below(21) })
  var session = Session(best), judged = Session(judge), trimmed = Session(trimmer)
  for _ in 0..3 {
    for stroke in [odd_curves.any_case(300, edit rng).stroke, first.stroke] {
      expect is_identical(session.add(stroke), best.compare(stroke))
      expect is_identical(judged.add(stroke), judge.compare(stroke))
      expect is_identical(trimmed.add(stroke), trimmer.compare(stroke))
    }
  }
}
