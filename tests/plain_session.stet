// A session's totals, worked out afresh from all of its comparisons. The package has to give
// exactly these answers, so this must share no code with it.
import rowing { Comparison, Difference, Habit }

// Each difference in the order that it was first seen, with each stroke's worst amount of it.
pub fn worst_amounts(comparisons: [Comparison]) -> Map<Difference, List<F64>> {
  var amounts = Map<Difference, List<F64>>()
  for comparison in comparisons {
    for difference, found in comparison.departures.group_by(one => one.difference) {
      worst = found.map(one => one.amount).max() else panic("a group isn't empty")
      amounts.get_or_insert(difference, []).push(worst)
    }
  }

  amounts
}

pub fn habits_of(comparisons: [Comparison], min_percent: Int) -> List<Habit> {
  var habits = List<Habit>()
  for difference, amounts in worst_amounts(comparisons) {
    if amounts.size >= 2 and 100 * amounts.size >= min_percent * comparisons.size {
      mean_amount = amounts.sum() / F64(amounts.size)
      habits.push(Habit { difference, strokes: amounts.size, mean_amount })
    }
  }

  habits.sorted_by(habit => -habit.strokes)
}
