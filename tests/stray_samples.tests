// A sensor's stray reading shouldn't change what's said about the rest of the drive.
import rowing { Best, Difference }
import ../demo/made_up { Style }

fn with_reading(take curve: List<i16>, at: Int, force: i16) -> List<i16> {
  curve[at] = force
  curve
}

// What's reported after the catch.
fn later_differences(best: [i16], stroke: [i16]) -> List<Difference> {
  Best(best).compare(stroke).departures.filter(d => d.from >= 15).map(d => d.difference)
}

test "a reading far below zero in the best stroke doesn't turn lateness into force" {
  best = with_reading(made_up.curve(), 0, -2000)
  expect later_differences(best, made_up.curve(Style { lag: 0.07 }))
    == [:during(:legs, :late), :during(:body, :late), :during(:finish, :late)]
}

test "a reading far below zero in a softer stroke doesn't hide its lateness" {
  stroke = with_reading(made_up.curve(Style { lag: 0.07, peak: 560.0 }), 0, -1000)
  expect later_differences(made_up.curve(), stroke).has(:during(:legs, :late))
}
