// The calls and the checks that several tests share.
import rowing { Best, Comparison, Fault, Options, Session, Technique }
import ./shapes { best_at }

pub const by_technique = Options { technique: Technique {} }

// Compares a stroke with the usual best.
pub fn compared(stroke: [i16], options: Options = Options {}) -> Comparison {
  Best(best_at(100), options).compare(stroke)
}

pub fn session_of(take best: Best, strokes: [List<i16>]) -> Session {
  var session = Session(best)
  for stroke in strokes { _ = session.add(stroke) }
  session
}

pub fn in_words(comparison: Comparison) -> List<Text> {
  comparison.departures.map(d => "{d.difference}, {d.from} to {d.to}, by {d.amount.to_fixed(2)}")
}

pub fn expect_effort(comparison: Comparison, percent: Int) {
  expect comparison.effort is some(effort) and (effort.percent - F64(percent)).abs() < 0.01
}

pub fn faults(best: [i16], stroke: [i16]) -> Set<Fault> {
  var found = Set<Fault>()
  for departure in Best(best).compare(stroke).departures {
    if departure.difference is :during(_, fault) { found.add(fault) }
  }

  found
}
