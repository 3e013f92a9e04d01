// A session that's judged by technique.
import random
import rowing { Best, Habit, Pressure, Session }
import ../demo/made_up
import ./helpers { by_technique, session_of }
import ./plain_session { habits_of, worst_amounts }
import ./shapes { at_effort, best_at, harder_legs, with_dip }

fn judge() -> Best { Best(best_at(100), by_technique) }

// Clean steady strokes, paddling with a dip, a refused stroke, and then hard strokes with that dip.
fn mixed_session() -> Session {
  var session =
    session_of(judge(), List.filled(40, best_at(75)) + List.filled(50, with_dip(best_at(20), 160)))
  expect session.add([]) fails :empty
  for _ in 0..10 { _ = session.add(with_dip(best_at(100), 800)) }
  session
}

const dip = Habit { difference: :during(:body, :force_low), strokes: 10, mean_amount: 20.0 }

test "a habit's share is of the steady and hard strokes alone" {
  session = mixed_session()
  expect session.strokes == 100 and session.strokes_with(dip.difference) == 10
  expect session.recurring(25) == [] and session.recurring(21) == []
  expect session.recurring(20) == [dip]
}

test "a session counts the strokes at each pressure, and gives their mean effort" {
  session = mixed_session()
  expect Pressure.all.map(pressure => session.strokes_at(pressure)) == [50, 40, 10]
  expect Pressure.all.filter_map(pressure => session.mean_effort(pressure)) == [20.0, 75.0, 100.0]

  steady = session_of(judge(), [best_at(60), best_at(70), best_at(83)])
  expect steady.mean_effort(:steady) == 71.0
  expect steady.mean_effort(:light) is none and steady.mean_effort(:hard) is none
}

test "a habit can recur at one pressure alone" {
  session = mixed_session()
  expect session.recurring(100, :hard) == [dip]
  expect session.recurring(0, :steady) == [] and session.recurring(0, :light) == []
  expect Pressure.all.map(pressure => session.strokes_with(dip.difference, pressure)) == [0, 0, 10]
}

test "a habit needs two strokes at its own pressure" {
  session = session_of(judge(), [with_dip(best_at(75), 600), with_dip(best_at(100), 800)])
  expect session.recurring().map(habit => habit.strokes) == [2]
  expect session.recurring(0, each(Pressure.all)) == []
}

test "with the option off, no stroke is at any pressure" {
  pressure = each(Pressure.all)
  session = session_of(Best(best_at(100)), List.filled(10, with_dip(best_at(100), 800)))
  expect session.recurring() == [dip] and session.recurring(0, pressure) == []
  expect session.strokes_at(pressure) == 0 and session.mean_effort(pressure) is none
  expect session.strokes_with(dip.difference, pressure) == 0
}

test "clean steady strokes have no habit, and those with a dip have just that" {
  slower = made_up.Style { samples: 250, peak: 600.0 }
  var rng = random.new(5)
  var clean = Session(Best(made_up.curve(), by_technique))
  var dipped = Session(Best(made_up.curve(), by_technique))
  for _ in 0..300 {
    _ = clean.add(made_up.noisy_curve(slower, edit rng))
    _ = dipped.add(
      made_up.noisy_curve(made_up.Style { ..slower, dip: 0.15, dip_at: 0.62 }, edit rng)
    )
  }

  expect clean.recurring(0) == []
  expect dipped.recurring().map(habit => (habit.difference, habit.strokes))
    == [(dip.difference, 300)]
}

test "a harder leg drive in steady strokes is their one habit" {
  var session = Session(judge())
  for percent in [75, 35] {
    for _ in 0..10 { _ = session.add(at_effort(harder_legs(), percent)) }
  }

  expect Pressure.all.map(pressure => session.strokes_at(pressure)) == [10, 10, 0]
  expect session.recurring()
    == [Habit { difference: :during(:legs, :force_high), strokes: 10, mean_amount: 20.0 }]
}

// Strokes at every pressure, with faults of every kind.
fn mixed_outing(edit rng: random.Rng) -> made_up.Outing {
  outing = made_up.outing(rng.below(16), 3.0 * rng.float(), edit rng)
  strokes = outing.strokes.map(stroke => made_up.scaled(stroke, 1.3 * rng.float()))
  made_up.Outing { ..outing, strokes }
}

test "leaving out the light strokes changes no habit" (seed: u32, min_percent: rowing.Percent) {
  var rng = random.new(seed)
  outing = mixed_outing(edit rng)
  best = Best(outing.best, by_technique)
  var whole = Session(best), without_light = Session(best)
  for stroke in outing.strokes {
    if whole.add(stroke).effort?.pressure != :light { _ = without_light.add(stroke) }
  }

  expect whole.strokes == outing.strokes.size
  expect whole.recurring(min_percent) == without_light.recurring(min_percent)
  for pressure in Pressure.all {
    expect whole.recurring(min_percent, pressure) == without_light.recurring(min_percent, pressure)
  }
}

test "a session's totals at each pressure are those of its comparisons" (
  seed: u32,
  min_percent: rowing.Percent,
) {
  var rng = random.new(seed)
  outing = mixed_outing(edit rng)
  var session = Session(Best(outing.best, by_technique))
  compared = outing.strokes.map(stroke => session.add(stroke))
  judged = compared.filter(one => one.effort?.pressure != :light)
  expect session.recurring(min_percent) == habits_of(judged, min_percent)
  for pressure in Pressure.all {
    here = compared.filter(one => one.effort?.pressure == pressure)
    efforts = here.filter_map(one => one.effort?.percent)
    expect session.strokes_at(pressure) == here.size
    expect session.mean_effort(pressure)
      == if here.is_empty() { none } else { efforts.sum() / F64(here.size) }
    expect session.recurring(min_percent, pressure) == habits_of(here, min_percent)
    for difference, _ in worst_amounts(compared) {
      expect session.strokes_with(difference, pressure)
        == here.count(one => one.departures.any(found => found.difference == difference))
    }
  }
}
