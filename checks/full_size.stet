// Checks the package on many more strokes than the tests can, and on the longest curves, against
// the plain versions or an answer that's known.
import random
import rowing
import ../demo/made_up
import ../tests/odd_curves
import ../tests/plain
import ./checking { check, check_strokes }

fn align_a_session(best: [i16], strokes: [List<i16>]) {
  fast = strokes.map(stroke => rowing.align(best, stroke, 100))
  slow = strokes.map(stroke => plain.align(best, stroke, 100))
  check(fast == slow, "a session's alignments differ from the plain ones")
}

fn find_its_habits(best: [i16], strokes: [List<i16>]) {
  var session = rowing.Session(rowing.Best(best))
  for stroke in strokes { _ = session.add(stroke) }
  habits = session.recurring().map(habit => habit.difference)
  check(habits == [:during(:body, :force_low), :slower], "the session's habits were {habits}")
}

fn compare_the_longest() {
  longest = made_up.curve(made_up.Style { samples: rowing.max_samples })
  best = rowing.Best(longest)
  check(best.compare(longest).departures == [], "the longest stroke departs from itself")
  found = best.compare(made_up.curve()).departures.map(departure => departure.difference)
  check(found == [:quicker], "a short stroke differs from the longest by {found}")

  var harder = copy longest
  for at in longest.size * 35 / 100..longest.size / 2 { harder[at] += 160 }
  faults = best.compare(harder).departures.map(departure => departure.difference)
  check(faults == [:during(:legs, :force_high)], "the longest harder leg drive differs by {faults}")
}

// The plain version would need 2 GB here, so these curves have an answer that's known.
fn align_the_longest() {
  size = rowing.max_samples
  alignment = rowing.align(List.filled(size, i16(32_767)), List.filled(size, i16(-32_768)), 65_535)
  check(alignment.cost == size * 65_535, "the longest curves have the wrong cost")
  check(alignment.path.all(pair => pair.best == pair.stroke), "the longest curves were warped")
}

// Few levels of force make many ties, and all 65,536 make the largest differences.
fn align_every_small_size(levels: Int, edit rng: random.Rng) {
  for best_size in 1..=70 {
    for stroke_size in 1..=70 {
      best = List.filled_by(best_size, _ => i16(rng.below(levels) - levels / 2))
      stroke = List.filled_by(stroke_size, _ => i16(rng.below(levels) - levels / 2))
      penalty = u16(rng.below(levels))
      is_same = rowing.align(best, stroke, penalty) == plain.align(best, stroke, penalty)
      check(is_same, "{best} and {stroke} with penalty {penalty} differ from the plain version")
    }
  }
}

fn check_comparison(best: [i16], stroke: [i16], options: rowing.Options) {
  check_strokes(best, options, [("{best} and {stroke} with {options}", stroke)])
}

fn compare_like_the_plain_version(rounds: Int, edit rng: random.Rng) {
  for round in 0..rounds {
    outing = made_up.outing(50, [0.0, 0.4, 1.0, 2.5][round % 4], edit rng)
    for stroke in outing.strokes {
      check_comparison(outing.best, stroke, rowing.Options {})
      at_any_effort = made_up.scaled(stroke, 1.3 * rng.float())
      check_comparison(outing.best, at_any_effort, rowing.Options {
        technique: rowing.Technique {},
      })

      recorded = odd_curves.among_idle_samples(stroke, 4, edit rng)
      check_comparison(outing.best, recorded, rowing.Options { idle_percent: 4 })
    }

    for at in 0..100 {
      odd = odd_curves.any_case(if at == 0 { 1500 } else { 300 }, edit rng)
      check_comparison(odd.best, odd.stroke, odd.options)
      technique = odd_curves.any_technique(edit rng)
      check_comparison(odd.best, odd.stroke, rowing.Options { ..odd.options, technique })
      var recorded = odd_curves.recorded(odd, edit rng)
      if at % 2 == 0 { recorded.options.technique = technique }
      check_comparison(recorded.best, recorded.stroke, recorded.options)
    }
  }
}

// An argument asks for that many rounds of comparisons with the plain version.
fn main() {
  var rng = random.new(1)
  for levels in [3, 65_536] { align_every_small_size(levels, edit rng) }
  compare_like_the_plain_version(Env.args().first()?.to_int() else 200, edit rng)

  best = made_up.noisy_curve(made_up.Style {}, edit rng)
  strokes = made_up.session(5000, edit rng)
  align_a_session(best, strokes)
  find_its_habits(best, strokes)
  align_the_longest()
  compare_the_longest()
}
