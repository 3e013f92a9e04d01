// Finds the drive in a recording that starts before the catch and stops after the finish.
import ../dtw/alignment { Pair, covers, max_samples }

part proofs/idle

// A sample is idle if it's at most this percent of its own stroke's highest.
pub type IdlePercent = Int where 0 <= it <= 20

// How many samples are left out on each side of a drive.
pub data Margins { before: Size = 0, after: Size = 0 }

pub spec fn is_idle(force: i16, samples: [i16], percent: IdlePercent) -> Bool {
  samples.max() is some(highest) and 100 * force <= percent * highest
}

// The drive runs from the first sample that isn't idle to the last, plus one more at each end where
// there is one.
pub spec fn Margins.leave_the_drive(self, samples: [i16], percent: IdlePercent) -> Bool {
  any first in 0..samples.size {
    any last in first..samples.size {
      not is_idle(samples[first], samples, percent)
        and not is_idle(samples[last], samples, percent)
        and (every at, force in samples { first <= at <= last or is_idle(force, samples, percent) })
        and @before == max(first - 1, 0)
        and samples.size - 1 - @after == min(last + 1, samples.size - 1)
    }
  }
}

// Nothing is left out if there's no percent, or no sample above zero.
pub fn margins(samples: [i16], idle_percent: IdlePercent?) -> Margins {
  require samples.size >= 1
  claim result.before + result.after < samples.size
  claim if idle_percent is some(percent) and samples.any(force => force > 0) {
    result.leave_the_drive(samples, percent)
  } else {
    result == Margins {}
  }

  claim if samples.max() is some(highest) { result.drive(samples).has(highest) }

  percent = idle_percent else return Margins {}
  peak = samples.max() else never
  if peak <= 0 { return Margins {} }

  // Samples are whole numbers, so rounding down changes nothing. The peak itself is never idle.
  highest_idle = percent * peak / 100
  first = samples.find_where(force => force > highest_idle) else never
  last = samples.find_last_where(force => force > highest_idle) else never
  Margins { before: max(0, first - 1), after: max(0, samples.size - last - 2) }
}

pub inline fn Margins.drive(self, samples: [i16]) -> [i16] {
  require @before + @after <= samples.size

  samples[@before..samples.size - @after]
}

// The stroke's margins are paired with the best's first and last samples, and the best's margins
// with the ends of the stroke's drive.
pub spec fn whole_path_of(path: [Pair], best: Margins, stroke: Margins) -> [Pair] {
  require is_in_range(path)

  (best_finish, finish) =
    (best.before + path[path.size - 1].best, stroke.before + path[path.size - 1].stroke)
  range_list(0, stroke.before).map(at => Pair { best: 0, stroke: at })
    + range_list(0, best.before).map(at => Pair { best: at, stroke: stroke.before })
    + path.map(pair => Pair { best: best.before + pair.best, stroke: stroke.before + pair.stroke })
    + range_list(0, best.after).map(at => Pair { best: best_finish + 1 + at, stroke: finish })
    + range_list(0, stroke.after)
      .map(at => Pair { best: best_finish + best.after, stroke: finish + 1 + at })
}

pub spec fn is_in_range(path: [Pair]) -> Bool {
  path.size >= 1 and every pair in path {
    0 <= pair.best < max_samples and 0 <= pair.stroke < max_samples
  }
}

// Turns a path over two drives into one over the whole curves.
pub fn whole_path(path: [Pair], best: Margins, stroke: Margins) -> List<Pair> {
  proved require is_in_range(path)
  spec expected = whole_path_of(path, best, stroke)
  claim result == expected

  var whole = List<Pair>()
  whole.reserve_exact(stroke.before + best.before + path.size + best.after + stroke.after)
  for at in 0..stroke.before { whole.push(Pair { best: 0, stroke: at }) }

  for at in 0..best.before { whole.push(Pair { best: at, stroke: stroke.before }) }

  for at, pair in path {
    invariant whole == expected[..stroke.before + best.before + at]

    whole.push(Pair { best: best.before + pair.best, stroke: stroke.before + pair.stroke })
  }

  finish = whole[whole.size - 1]
  for at in 0..best.after {
    invariant whole == expected[..expected.size - stroke.after - best.after + at]

    whole.push(Pair { ..finish, best: finish.best + 1 + at })
  }

  for at in 0..stroke.after {
    invariant whole == expected[..expected.size - stroke.after + at]

    whole.push(Pair { best: finish.best + best.after, stroke: finish.stroke + 1 + at })
  }

  whole
}

// The stroke has a sample above zero, and starts and ends idle. `longer` has it from `start` on,
// with nothing but idle samples around it.
pub spec fn is_padded(stroke: [i16], longer: [i16], start: Int, percent: IdlePercent) -> Bool {
  end = start + stroke.size
  stroke.any(force => force > 0)
    and is_idle(stroke[0], stroke, percent)
    and is_idle(stroke[stroke.size - 1], stroke, percent)
    and 0 <= start <= end <= longer.size
    and longer[start..end] == stroke
    and every at, force in longer { start <= at < end or is_idle(force, stroke, percent) }
}
