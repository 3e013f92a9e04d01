// Finds the differences that recur over a session.
import ../dtw/alignment { covers }
import ../dtw/curve { CurveError }
import ./comparison { Best, Comparison, Workspace }
import ./departures { Departure, Difference, Fault, Phase }
import ./percent { Percent }
import ./technique { Pressure }

// A difference that recurs. `mean_amount` is over the strokes that had it, each at its worst.
pub data Habit { difference: Difference, strokes: Int, mean_amount: F64 }

// Each difference has a slot, where a session keeps its totals.
const slot_count = 18
type Slot = Int where 0 <= it < slot_count

fn slot_of(difference: Difference) -> Slot {
  match difference {
    :during(phase, fault) => 4 * Int(phase) + Int(fault)
    :slower => 16
    :quicker => 17
  }
}

fn difference_in(slot: Slot) -> Difference {
  claim slot_of(result) == slot

  match slot {
    16 => :slower
    17 => :quicker
    else => :during(Phase.all[slot / 4], Fault.all[slot % 4])
  }
}

// `first_seen` is the number of a stroke, and a position among that stroke's departures.
type Tally { strokes: Size = 0, total_amount: F64 = 0.0, first_seen: (Size, Size) = (0, 0) }

// Some of a session's strokes, and the differences that they had.
type Group { strokes: Size = 0, tallies: [Tally; slot_count] = [Tally {}; slot_count] }

// The strokes at one pressure.
type AtPressure { group: Group = Group {}, total_effort: F64 = 0.0 }

// It keeps only totals and room to work in, so its memory doesn't grow with the number of strokes.
pub type Session {
  best: Best,
  pub readonly strokes: Size,
  // Every stroke but the light ones, which must have no say in any habit.
  judged: Group,
  by_pressure: [AtPressure; 3],
  workspace: Workspace,
}
  claim @workspace.matcher.best_totals.are_for(@best.drive())
  claim @judged.strokes == @strokes - @by_pressure[Int(Pressure.light)].group.strokes
  claim every tally in @by_pressure[Int(Pressure.light)].group.tallies { tally.strokes == 0 }

pub fn Session.new(take best: Best) -> Session {
  claim result.strokes == 0
  claim every pressure: Pressure { result.strokes_at(pressure) == 0 }
  claim every difference: Difference, pressure: Pressure? {
    result.strokes_with(difference, pressure) == 0
  }

  Session {
    best,
    strokes: 0,
    judged: Group {},
    by_pressure: [AtPressure {}; 3],
    workspace: Workspace {},
  }
}

// Compares a stroke with the best one, and counts it.
pub fn Session.add(edit self, stroke: [i16]) -> Comparison fails CurveError {
  claim never panics except [Session.add, Group.count]  // That lets off just their counters.
  claim terminates
  claim succeeds == (1 <= stroke.size <= 16_384)
  claim if succeeds { covers(result.path, @best.samples.size, stroke.size) }

  // It's just what `compare` gives, whatever earlier strokes left in the working lists.
  claim if (old @best).compare(stroke) returns alone { succeeds and identical(result, alone) }
  claim if stroke == @best.samples { succeeds and result.departures.is_empty() }
  claim identical(@best, old @best)
  claim if succeeds { @strokes == old @strokes + 1 } else { identical(self, old self) }
  claim if succeeds {
    every difference: Difference {
      @strokes_with(difference)
        == (old self).strokes_with(difference)
          + Int(result.departures.any(departure => departure.difference == difference))
    }
  }

  // It counts at its own pressure, and at no other.
  claim if succeeds {
    every pressure: Pressure {
      @strokes_at(pressure)
        == (old self).strokes_at(pressure) + Int(result.effort?.pressure == pressure)
    }
  }

  claim if succeeds {
    every difference: Difference, pressure: Pressure {
      @strokes_with(difference, pressure)
        == (old self).strokes_with(difference, pressure) + Int(
          result.effort?.pressure == pressure
            and result.departures.any(departure => departure.difference == difference)
        )
    }
  }

  // A light stroke changes no habit, and nothing that a later one could come from.
  claim if succeeds and result.effort?.pressure == :light {
    every share: Percent, pressure: Pressure? {
      identical(@recurring(share, pressure), (old self).recurring(share, pressure))
    }
  }

  claim if succeeds and result.effort?.pressure == :light {
    every pressure: Pressure? {
      pressure == :light or identical(@group(pressure), (old self).group(pressure))
    }
  }

  curve.check_size(stroke)
  compared = @best.compare_in(edit @workspace, stroke)
  prove every other: Comparison {
    if @best.gives(stroke, other) { identical(other, compared) }
  } by {
    if @best.gives(stroke, other) { comparison.only_one_is_given(@best, stroke, other, compared) }
  }

  @strokes += 1
  if compared.effort?.pressure != :light { @judged.count(compared.departures) }
  if compared.effort is some(effort) {
    edit totals = @by_pressure[Int(effort.pressure)]
    totals.group.count(compared.departures)
    totals.total_effort += effort.percent
  }

  compared
}

// A stroke may have the same difference in two places, such as two dips in one phase. That counts
// once, at its worst.
fn Group.count(edit self, found: [Departure]) {
  claim @strokes == old @strokes + 1
  claim every difference: Difference {
    @strokes_with(difference)
      == (old self).strokes_with(difference)
        + Int(found.any(departure => departure.difference == difference))
  }

  @strokes += 1
  var worst = [0.0; slot_count], is_counted = [false; slot_count]
  for departure in found {
    slot = slot_of(departure.difference)
    worst[slot] = if departure.amount > worst[slot] { departure.amount } else { worst[slot] }
  }

  for at, departure in found {
    invariant every slot in 0..slot_count {
      @tallies[slot].strokes == (old self).tallies[slot].strokes + Int(is_counted[slot])
    }

    invariant every difference: Difference {
      is_counted[slot_of(difference)]
        == any earlier in 0..at { found[earlier].difference == difference }
    }

    slot = slot_of(departure.difference)
    if is_counted[slot] { continue }
    is_counted[slot] = true
    edit tally = @tallies[slot]
    if tally.strokes == 0 { tally.first_seen = (@strokes, at) }
    tally.strokes += 1
    tally.total_amount += worst[slot]
  }
}

fn Group.strokes_with(self, difference: Difference) -> Int { @tallies[slot_of(difference)].strokes }

fn Session.group(self, pressure: Pressure?) -> read Group {
  if pressure is some(one) { @by_pressure[Int(one)].group } else { @judged }
}

// How many of the session's strokes were at this pressure.
pub fn Session.strokes_at(self, pressure: Pressure) -> Int { @group(pressure).strokes }

// The mean effort of the strokes at this pressure, or none if there were no such strokes.
pub fn Session.mean_effort(self, pressure: Pressure) -> F64? {
  claim (result is none) == (@strokes_at(pressure) == 0)

  totals = @by_pressure[Int(pressure)]
  if totals.group.strokes == 0 { return none }
  totals.total_effort / F64(totals.group.strokes)
}

// How many of the session's strokes had this difference, or how many of those at one pressure.
pub fn Session.strokes_with(self, difference: Difference, pressure: Pressure? = none) -> Int {
  @group(pressure).strokes_with(difference)
}

// Returns the differences that were in at least two strokes, and in at least min_percent of those
// that aren't light. The most frequent comes first, and of equally frequent ones, the one that was
// seen first. If a pressure is given, all of that goes by its strokes alone.
pub fn Session.recurring(
  self,
  min_percent: Percent = 25,
  pressure: Pressure? = none,
) -> List<Habit> {
  spec among = if pressure is some(one) { @strokes_at(one) } else { @strokes - @strokes_at(:light) }

  claim never panics
  claim every habit in result {
    habit.strokes == @strokes_with(habit.difference, pressure)
      and habit.strokes >= 2
      and habit.strokes * 100 >= min_percent * among
  }

  claim every difference: Difference {
    if @strokes_with(difference, pressure) >= 2
        and @strokes_with(difference, pressure) * 100 >= min_percent * among {
      result.any(habit => habit.difference == difference)
    }
  }

  claim every at in 1..result.size { result[at - 1].strokes >= result[at].strokes }
  claim if pressure == :light { result.is_empty() }

  @group(pressure).recurring(min_percent)
}

fn Group.recurring(self, min_percent: Percent) -> List<Habit> {
  var habits = List<Habit>()
  for slot, tally in @tallies {
    if tally.strokes >= 2 and tally.strokes * 100 >= min_percent * @strokes {
      mean_amount = tally.total_amount / F64(tally.strokes)
      habits.push(Habit { difference: difference_in(slot), strokes: tally.strokes, mean_amount })
    }
  }

  habits.sort_by(habit => {
    tally = @tallies[slot_of(habit.difference)]
    (-tally.strokes, tally.first_seen)
  })

  habits
}
