// Finds the drive in a recording that starts before the catch and stops after the finish.
import ../dtw/alignment { Pair, covers, max_samples }

// A sample is idle if it's at most this percent of its own stroke's highest.
pub type IdlePercent = Int where 0 <= it <= 20

// How many samples are left out on each side of a drive.
pub data Margins { before: Size = 0, after: Size = 0 }

// The drive runs from the first sample that isn't idle to the last, plus one more at each end where
// there is one. Nothing is left out if there's no percent, or no sample above zero.
pub fn margins(samples: [i16], idle_percent: IdlePercent?) -> Margins {
  require samples.size >= 1
  claim result.before + result.after < samples.size

  percent = idle_percent else return Margins {}
  peak = samples.max() else never
  if peak <= 0 { return Margins {} }

  // Samples are whole numbers, so rounding down changes nothing. The peak itself is never idle.
  highest_idle = percent * peak / 100
  first = samples.find_where(force => force > highest_idle) else never
  last = samples.find_last_where(force => force > highest_idle) else never
  Margins { before: max(0, first - 1), after: max(0, samples.size - last - 2) }
}

pub inline fn Margins.drive(self, samples: [i16]) -> [i16] {
  require @before + @after <= samples.size

  samples[@before..samples.size - @after]
}

// Turns a path over two drives into one over the whole curves. The stroke's margins are paired with
// the best's first and last samples, and the best's margins with the ends of the stroke's drive.
pub fn whole_path(path: [Pair], best: Margins, stroke: Margins) -> List<Pair> {
  require path.size >= 1

  var whole = List<Pair>()
  whole.reserve_exact(stroke.before + best.before + path.size + best.after + stroke.after)
  for at in 0..stroke.before { whole.push(Pair { best: 0, stroke: at }) }
  for at in 0..best.before { whole.push(Pair { best: at, stroke: stroke.before }) }
  for pair in path {
    whole.push(Pair { best: best.before + pair.best, stroke: stroke.before + pair.stroke })
  }

  finish = whole[whole.size - 1]
  for at in 0..best.after { whole.push(Pair { ..finish, best: finish.best + 1 + at }) }
  for at in 0..stroke.after {
    whole.push(Pair { best: finish.best + best.after, stroke: finish.stroke + 1 + at })
  }

  whole
}
