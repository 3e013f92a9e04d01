// Finds the differences that recur over a session.
import ../dtw/curve { CurveError }
import ./comparison { Best, Comparison, Percent }
import ./departures { Departure, Difference }
import ./matching { Workspace }

// A difference that recurs. `mean_amount` is over the strokes that had it, each at its worst.
pub data Habit { difference: Difference, strokes: Int, mean_amount: F64 }

type Tally { strokes: Size = 0, total_amount: F64 = 0.0 }

// It keeps only totals and room to work in, so its memory doesn't grow with the number of strokes.
pub type Session {
  best: Best,
  pub readonly strokes: Size,
  tallies: Map<Difference, Tally>,
  workspace: Workspace,
}

pub fn Session.new(take best: Best) -> Session {
  claim result.strokes == 0
  claim every difference: Difference { result.strokes_with(difference) == 0 }

  Session { best, strokes: 0, tallies: Map(), workspace: Workspace {} }
}

// Compares a stroke with the best one, and counts it.
pub fn Session.add(edit self, stroke: [i16]) -> Comparison fails CurveError {
  claim succeeds == (1 <= stroke.size <= 16_384)
  claim if succeeds { @strokes == old @strokes + 1 } else { identical(self, old self) }
  claim if succeeds {
    every difference: Difference {
      @strokes_with(difference)
        == (old self).strokes_with(difference)
          + Int(result.departures.any(departure => departure.difference == difference))
    }
  }

  curve.check_size(stroke)
  compared = @best.compare_in(edit @workspace, stroke)
  @strokes += 1
  for difference, amount in worst_amounts(compared.departures) {
    edit tally = @tallies.get_or_insert(difference, Tally {})
    tally.strokes += 1
    tally.total_amount += amount
  }

  compared
}

// A stroke may have the same difference in two places, such as two dips in one phase.
fn worst_amounts(found: [Departure]) -> Map<Difference, F64> {
  claim every difference: Difference {
    result.has(difference) == found.any(departure => departure.difference == difference)
  }

  var worst = Map<Difference, F64>()
  for departure in found {
    edit amount = worst.get_or_insert(departure.difference, departure.amount)
    amount = max(amount, departure.amount)
  }

  worst
}

// How many of the session's strokes had this difference.
pub fn Session.strokes_with(self, difference: Difference) -> Int {
  @tallies.get(difference)?.strokes else 0
}

// Returns the differences that were in at least two strokes, and in at least min_percent of them
// all. The most frequent comes first, and of equally frequent ones, the one that was seen first.
pub fn Session.recurring(self, min_percent: Percent = 25) -> List<Habit> {
  claim every habit in result {
    habit.strokes == @strokes_with(habit.difference)
      and habit.strokes >= 2
      and habit.strokes * 100 >= min_percent * @strokes
  }

  claim every difference: Difference {
    if @strokes_with(difference) >= 2
        and @strokes_with(difference) * 100 >= min_percent * @strokes {
      result.any(habit => habit.difference == difference)
    }
  }

  var habits = List<Habit>()
  for difference, tally in @tallies {
    invariant every other, counted in @tallies {
      if not _rest.has(other)
          and counted.strokes >= 2
          and counted.strokes * 100 >= min_percent * @strokes {
        habits.any(habit => habit.difference == other)
      }
    }

    if tally.strokes >= 2 and tally.strokes * 100 >= min_percent * @strokes {
      mean_amount = tally.total_amount / F64(tally.strokes)
      habits.push(Habit { difference, strokes: tally.strokes, mean_amount })
    }
  }

  habits.sort_by(habit => -habit.strokes)
  habits
}
