// Whether a difference is reported as force or as timing.
import math { pi }
import rowing { Best, Habit, Session }

fn rounded(force: F64) -> i16 { i16(force.round().to_int() else panic("forces are finite")) }

// Rises by `rise` a sample, holds at 800, and falls by `fall` a sample.
fn trapezoid(rise: Int = 10, fall: Int = 8) -> List<i16> {
  List.filled_by(200, i => i16(min(min(rise * i, 800), fall * (199 - i))))
}

fn with_added(take curve: List<i16>, from: Int, to: Int, extra: i16) -> List<i16> {
  for i in from..to { curve[i] += extra }
  curve
}

fn harder_legs() -> List<i16> { with_added(trapezoid(), 70, 100, 160) }

fn times(curve: [i16], factor: F64) -> List<i16> {
  curve.map(force => rounded(F64(force) * factor))
}

// The same stroke, rowed evenly slower or quicker.
fn resampled(curve: [i16], size: Size) -> List<i16> {
  List.filled_by(size, at => {
    position = F64(at * (curve.size - 1)) / F64(size - 1)
    i = min(at * (curve.size - 1) / (size - 1), curve.size - 2)
    rounded(F64(curve[i]) + (position - F64(i)) * (F64(curve[i + 1]) - F64(curve[i])))
  })
}

fn expect_departures(best: [i16], stroke: [i16], expected: [(Str, Int, Int, F64)]) {
  found = Best(best).compare(stroke).departures
  expect found.map(d => ("{d.difference}", d.from, d.to)) == expected.map(e => ("{e.0}", e.1, e.2))
  for at, departure in found { expect (departure.amount - expected[at].3).abs() <= 0.5 }
}

test "a harder leg drive is just that, in any unit" {
  unit = each(1.0, 0.05, 30.0)
  expect_departures(times(trapezoid(), unit), times(harder_legs(), unit), [
    ("force high in the leg drive", 35, 50, 20.0),
  ])
}

test "a smooth bump on an arch is high force in its own phase" {
  best = List.filled_by(200, i => rounded(800.0 * (pi * F64(i) / 199.0).sin()))
  var stroke = copy best
  for i in 60..=100 {
    stroke[i] += rounded(160.0 * (pi * F64(i - 60) / 40.0).sin())
  }

  found = Best(best).compare(stroke).departures
  expect found.map(d => d.difference) == [:during(:legs, :force_high)]
  expect found[0].from >= 30 and found[0].to <= 50
}

test "a flattened top is low force" {
  expect_departures(trapezoid(), trapezoid().map(force => min(force, 640)), [
    ("force low in the leg drive", 35, 50, 20.0),
    ("force low in the body swing", 50, 55, 14.5),
  ])
}

test "one tall sample in either curve is no departure" {
  spiked = with_added(trapezoid(), 85, 86, 200)
  expect_departures(trapezoid(), spiked, [])
  expect_departures(spiked, trapezoid(), [])
}

test "a harder leg drive in a slower stroke is just those two" {
  expect_departures(trapezoid(), resampled(harder_legs(), 250), [
    ("slower drive", 0, 100, 25.0),
    ("force high in the leg drive", 35, 50, 20.0),
  ])
}

test "an evenly harder stroke is force alone" {
  expect_departures(trapezoid(), times(trapezoid(), 1.5), [
    ("force high in the catch", 5, 15, 15.3),
    ("force high in the leg drive", 15, 50, 50.0),
    ("force high in the body swing", 50, 75, 47.25),
    ("force high in the finish", 75, 95, 22.25),
  ])
}

test "a later peak is timing alone" {
  found = Best(trapezoid()).compare(trapezoid(8, 10)).departures.map(d => d.difference)
  expect found.has(:during(:legs, :late)) and found.has(:during(:body, :late))
  expect found.all(difference => difference is :during(_, :late))
}

test "a harder leg drive becomes one habit" {
  var session = Session(Best(trapezoid()))
  for _ in 0..10 { _ = session.add(harder_legs()) }
  expect session.recurring()
    == [Habit { difference: :during(:legs, :force_high), strokes: 10, mean_amount: 20.0 }]
}
