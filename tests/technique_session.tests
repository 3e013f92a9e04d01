// A session that's judged by technique.
import random
import rowing { Best, Habit, Options, Session }
import ../demo/made_up
import ./technique { best_at, by_technique, with_dip }

fn session_of(strokes: [List<i16>], options: Options = by_technique) -> Session {
  var session = Session(Best(best_at(100), options))
  for stroke in strokes { _ = session.add(stroke) }
  session
}

// Clean steady strokes, paddling with a dip, a refused stroke, and then hard strokes with that dip.
fn mixed_session() -> Session {
  var session =
    session_of(List.filled(40, best_at(75)) + List.filled(50, with_dip(best_at(20), 160)))
  expect session.add([]) fails :empty
  for _ in 0..10 { _ = session.add(with_dip(best_at(100), 800)) }
  session
}

const dip = Habit { difference: :during(:body, :force_low), strokes: 10, mean_amount: 20.0 }

test "a habit's share is of the steady and hard strokes alone" {
  session = mixed_session()
  expect session.strokes == 100 and session.strokes_with(dip.difference) == 10
  expect session.recurring(25) == [] and session.recurring(21) == []
  expect session.recurring(20) == [dip]
}

test "clean steady strokes have no habit, and those with a dip have just that" {
  slower = made_up.Style { samples: 250, peak: 600.0 }
  var rng = random.new(5)
  var clean = Session(Best(made_up.curve(), by_technique))
  var dipped = Session(Best(made_up.curve(), by_technique))
  for _ in 0..300 {
    _ = clean.add(made_up.noisy_curve(slower, edit rng))
    _ = dipped.add(
      made_up.noisy_curve(made_up.Style { ..slower, dip: 0.15, dip_at: 0.62 }, edit rng)
    )
  }

  expect clean.recurring(0) == []
  expect dipped.recurring().map(habit => (habit.difference, habit.strokes))
    == [(dip.difference, 300)]
}

// Strokes at every pressure, with faults of every kind.
fn mixed_outing(edit rng: random.Rng) -> made_up.Outing {
  outing = made_up.outing(rng.below(16), 3.0 * rng.float(), edit rng)
  strokes = outing.strokes.map(stroke => made_up.scaled(stroke, 1.3 * rng.float()))
  made_up.Outing { ..outing, strokes }
}

test "leaving out the light strokes changes no habit" (seed: u32, min_percent: rowing.Percent) {
  var rng = random.new(seed)
  outing = mixed_outing(edit rng)
  best = Best(outing.best, by_technique)
  var whole = Session(best), without_light = Session(best)
  for stroke in outing.strokes {
    if whole.add(stroke).effort?.pressure != :light { _ = without_light.add(stroke) }
  }

  expect whole.strokes == outing.strokes.size
  expect whole.recurring(min_percent) == without_light.recurring(min_percent)
}
