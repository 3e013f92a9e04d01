import random
import rowing { Best, Difference, Habit, Session }
import ../demo/made_up
import ./helpers { session_of }

// On a flat curve, a stroke's differences can be worked out by hand.
fn flat(force: i16, samples: Size = 100) -> List<i16> { List.filled(samples, force) }

fn flat_best() -> Best { Best(flat(100)) }

test "nothing recurs in no strokes, in one, or in copies of the best" {
  expect session_of(flat_best(), []).recurring(0) == []
  expect session_of(flat_best(), [flat(50, 150)]).recurring(0) == []
  expect session_of(flat_best(), [flat(100), flat(100), flat(100)]).recurring(0) == []
}

test "a difference recurs once it's in enough of the strokes" {
  var session =
    session_of(flat_best(), [flat(100, 110), flat(100, 130)] + List.filled(6, flat(100)))
  habit = Habit { difference: :slower, strokes: 2, mean_amount: 20.0 }
  expect session.recurring() == [habit]
  _ = session.add(flat(100))
  expect session.recurring() == []
  expect session.recurring(22) == [habit]
}

test "the most frequent comes first, and then the first seen" {
  strokes = [90, 90, 110, 110].map(size => flat(100, size))
  expect session_of(flat_best(), strokes).recurring().map(habit => habit.difference)
    == [:quicker, :slower]
  expect session_of(flat_best(), strokes + [flat(100, 110)]).recurring()[0].difference == :slower
}

test "two dips in one phase count once, at the deeper one's depth" {
  var stroke = flat(100)
  stroke[20..25].fill(90)
  stroke[35..40].fill(80)
  expect session_of(flat_best(), [stroke, stroke]).recurring()
    == [Habit { difference: :during(:legs, :force_low), strokes: 2, mean_amount: 20.0 }]
}

test "a refused stroke isn't counted" {
  var session = session_of(flat_best(), [flat(100, 110), flat(100, 110)])
  expect session.add([]) fails :empty
  expect session.strokes == 2 and session.recurring(100).size == 1
}

test "a tiring rower's habits are found, and no others" {
  var rng = random.new(3)
  var session = Session(Best(made_up.curve()))
  for stroke in made_up.session(100, edit rng) { _ = session.add(stroke) }
  expect session.recurring().map(habit => habit.difference) == [:during(:body, :force_low), :slower]
}
