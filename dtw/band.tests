import random
import ../demo/made_up { Style }
import ../tests/plain

type Found { cost: Int, path: List<Run> }

fn in_band(lanes: Int, best: [i16], stroke: [i16], penalty: Penalty) -> Found? {
  var band = Band {}
  spare = List.filled(margin, Notch(0))
  a = spare + best.map(force => Notch(force)) + spare
  b = spare + stroke.map(force => Notch(force)) + spare
  cost = try if lanes == wide {
    band.align<wide>(a, b, best.size, penalty)
  } else {
    band.align<narrow>(a, b, best.size, penalty)
  }

  Found { cost, path: band.path.runs.reversed() }
}

// Returns whether the band gave an answer.
fn is_plain_if_answered(lanes: Int, best: [i16], stroke: [i16], penalty: Penalty) -> Bool {
  found = in_band(lanes, best, stroke, penalty) else return false
  expected = plain.align(best, stroke, penalty)
  expect found.cost == expected.cost
  expect found.path.flat_map(run => List.filled_by(run.size, k => alignment.Pair {
    best: run.best + k,
    stroke: run.stroke + k,
  })) == expected.path

  true
}

test "the band is enough for an ordinary stroke" {
  var rng = random.new(1)
  usual = Style { samples: each(100, 223, 260), peak: 8000.0 }
  stroke = Style { ..usual, lag: each(-0.04, 0.0, 0.04), dip: each(0.0, 0.2) }
  expect is_plain_if_answered(
    each(narrow, wide),
    made_up.noisy_curve(usual, edit rng),
    made_up.noisy_curve(stroke, edit rng),
    2500,
  )
}

test "ties fall as in the plain version, at every size up to three rebases" {
  var rng = random.new(1)
  lanes = each(narrow, wide)
  for size in 1..=100 {
    best = List.filled_by(size, _ => i16(rng.below(3)))
    stroke = List.filled_by(size, _ => i16(rng.below(3)))
    expect is_plain_if_answered(lanes, best, stroke, Penalty(2 + rng.below(2)))
  }
}

fn spike(at: Int) -> List<i16> {
  List.filled_by(140, i => if i == at { i16(10_000) } else { 0 })
}

test "a path may run along the band's edge, but no further" {
  lanes = each(narrow, wide)
  shift = (lanes + each(-1, 0, 1)) * each(-1, 1)
  expect is_plain_if_answered(lanes, spike(70), spike(70 + shift), 10) == (shift.abs() < lanes)
}

test "costs that outgrow a lane are refused, and not understated" {
  (high, low) = (List.filled(20, i16(max_notch)), List.filled(20, i16(-max_notch)))
  expect in_band(each(narrow, wide), high, low, max_notch) is none
}

test "any answer is the plain version's" (seed: u32, penalty: Penalty) {
  var rng = random.new(seed), notch = 0
  lanes = [narrow, wide][rng.below(2)]
  (size, shift, leap) = (rng.between(1, 150), rng.below(lanes + 8), [20, 400, 4000][rng.below(3)])
  walk = List.filled_by(size + shift, _ => {
    notch = (notch + rng.between(-leap, leap)).clamp(-max_notch, max_notch)
    i16(notch)
  })

  _ = is_plain_if_answered(lanes, walk[..size], walk[shift..], penalty)
  _ = is_plain_if_answered(lanes, walk[shift..], walk[..size], penalty)
}
