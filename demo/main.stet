// A program that uses the package. It reviews a made-up session, and draws the stroke whose shape
// was furthest from the best.
import random
import rowing { Best, Comparison, Phase, Session }
import ./made_up

fn main() {
  var rng = random.new(2)
  var session = Session(Best(made_up.curve()))
  comparisons = made_up.session(300, edit rng).map(stroke => session.add(stroke))

  Console.print("What recurs in {session.strokes} strokes:")
  for habit in session.recurring() {
    amount = habit.mean_amount.to_fixed(1)
    Console.print("  {habit.difference}: {habit.strokes} strokes, by {amount}% on average")
  }

  worst = comparisons.find_max_by(comparison => comparison.shape_distance) else return
  Console.print("\nStroke {worst + 1} was least like the best:")
  for departure in comparisons[worst].departures {
    place = "from {departure.from}% to {departure.to}% of the drive"
    Console.print("  {departure.difference}, by {departure.amount.to_fixed(1)}%, {place}")
  }

  Console.print("")
  draw(comparisons[worst])
}

fn draw(comparison: Comparison) {
  Console.print("{"low | high".pad_start(37)}{"early | late".pad_start(31)}")
  for at, zone in comparison.zones {
    percent = at * 100 / comparison.zones.size
    title = Phase.all.first_where(phase => phase.from == percent)?.title else ""
    label = "{title.pad_end(11)}{"{percent}%".pad_start(4)}"
    Console.print("{label} {bar(zone.force)}{bar(zone.drift)}".trim_end())
  }
}

// A mark for each percent, as far as there's room.
fn bar(percent: F64) -> Text {
  marks = "#".repeat(percent.abs().round().to_int_clamped(0, 15))
  (left, right) = if percent < 0.0 { (marks[..], "") } else { ("", marks[..]) }
  "{left.pad_start(15)}|{right.pad_end(15)}"
}
