// Times a squad's season, as training software would run it, and then some unusual strokes.
//
// Usage: season [SESSIONS [REPEATS]]
import random
import rowing { Best, Comparison, Options, Session, Technique }
import ../demo/made_up { Outing, Style }

const strokes_per_session = 1500

// Adds up what a caller would look at, so that two builds can be seen to agree.
fn digest(comparison: Comparison) -> F64 {
  comparison.shape_distance
    + comparison.extra_time
    + F64(comparison.path.size + comparison.path[comparison.path.size / 2].stroke)
    + comparison.departures.sum(found => found.amount + F64(found.to - found.from))
    + comparison.zones.sum(zone => zone.force + zone.drift)
}

fn review(outing: Outing, options: Options) -> F64 {
  var session = Session(Best(outing.best, options)), total = 0.0
  for stroke in outing.strokes { total += digest(session.add(stroke)) }
  total + session.recurring().sum(habit => habit.mean_amount + F64(habit.strokes))
}

// The quickest repeat is the one that other programs disturbed least.
fn time(title: Str, outings: [Outing], repeats: Int, options: Options = Options {}) {
  var total = 0.0
  seconds = List.filled_by(repeats, _ => {
    start = Clock.monotonic()
    for outing in outings { total += review(outing, options) }
    (Clock.monotonic() - start).float_seconds()
  })

  strokes = outings.sum(outing => outing.strokes.size)
  quickest = seconds.min() else panic("there has to be a repeat")
  Console.print(
    "{title}: {repeats} x {strokes} strokes in {seconds.sum().to_fixed(2)} s, "
      + "at best {(1e6 * quickest / F64(strokes)).to_fixed(2)} us each (digest {total})"
  )
}

fn season(sessions: Int, roughness: F64, edit rng: random.Rng) -> List<Outing> {
  List.filled_by(sessions, _ => made_up.outing(strokes_per_session, roughness, edit rng))
}

fn outing_of(strokes: Int, curve: fn() -> List<i16>) -> Outing {
  Outing { best: curve(), strokes: List.filled_by(strokes, _ => curve()) }
}

fn late_or_early(samples: Int, edit rng: random.Rng) -> List<i16> {
  made_up.noisy_curve(Style { samples, lag: 0.02 * rng.normal() }, edit rng)
}

fn main() {
  numbers = Env.args().map(arg => arg.to_int() else panic("usage: season [SESSIONS [REPEATS]]"))
  sessions = numbers.get(0) else 200
  repeats = numbers.get(1) else 5
  var rng = random.new(1)
  time("the season", season(sessions, 1.0, edit rng), repeats)
  time("steady rowers", season(10, 0.4, edit rng), repeats)
  time("rough rowers", season(10, 2.5, edit rng), repeats)
  time("5 samples", [outing_of(5000, () => late_or_early(5, edit rng))], repeats)
  time("2,000 samples", [outing_of(50, () => late_or_early(2000, edit rng))], repeats)
  static = outing_of(5000, () => List.filled_by(200, _ => i16(rng.between(-32_768, 32_767))))
  time("pure noise", [static], repeats)
  time("by technique", season(10, 1.0, edit rng), repeats, Options { technique: Technique {} })
  time("without idle samples", season(10, 1.0, edit rng), repeats, Options { idle_percent: 4 })
}
