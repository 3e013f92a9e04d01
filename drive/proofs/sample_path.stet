// Why fixed-point positions find the nearest samples, and why those cover both curves.
part of sample_paths

spec fn Spacing.fits(self, size: SampleCount, points: PointCount) -> Bool {
  intervals = points - 1
  0 <= @step * intervals - ((size - 1) << 32) < intervals
    and 0 <= @half * intervals - ((intervals / 2) << 32) < intervals
}

// Rounding up adds less than 1 / intervals, even at the last of 16,384 points.
proof fn is_nearest(spacing: Spacing, size: SampleCount, points: PointCount, point: Int) {
  require spacing.fits(size, points), 0 <= point < points
  claim (point * spacing.step + spacing.half) >> 32 == nearest_sample(point, size, points)

  intervals = points - 1
  exact = point * (size - 1) + intervals / 2
  position = point * spacing.step + spacing.half

  // The position is over by too little to reach the next sample.
  prove 0 <= position * intervals - (exact << 32) < 1 << 32
  sample = exact / intervals

  // So it's at or after this sample, and before the next one.
  scaling_keeps_order(position, sample << 32, intervals)
  scaling_keeps_order(position, (sample + 1) << 32, intervals)
}

proof fn run_is_nearest(sampling: Sampling, run: Run, best: Spacing, stroke: Spacing) {
  require best.fits(sampling.best_size, sampling.points),
    stroke.fits(sampling.stroke_size, sampling.points)
  require run.best + run.size <= sampling.points, run.stroke + run.size <= sampling.points
  claim every k in 0..run.size {
    sampling.pair(run.pairs()[k]) == Pair {
      best: (best.position(run.best) + k * best.step) >> 32,
      stroke: (stroke.position(run.stroke) + k * stroke.step) >> 32,
    }
  } by {
    is_nearest(best, sampling.best_size, sampling.points, run.best + k)
  }
}

// The points are at least as close together as the samples.
proof fn skips_no_sample(from: Int, to: Int, size: SampleCount, points: PointCount) {
  require size <= points, from <= to <= from + 1
  claim 0 <= nearest_sample(to, size, points) - nearest_sample(from, size, points) <= 1
}

proof fn ends_are_kept(size: SampleCount, points: PointCount) {
  claim nearest_sample(0, size, points) == 0
    and nearest_sample(points - 1, size, points) == size - 1
}

proof fn samples_are_covered(sampling: Sampling, path: [Pair]) {
  require covers(path, sampling.points, sampling.points)
  claim covers(sampling.path(path), sampling.best_size, sampling.stroke_size)

  start_is_covered(sampling, path)
  ends_are_kept(sampling.best_size, sampling.points)
  ends_are_kept(sampling.stroke_size, sampling.points)
}

proof fn start_is_covered(sampling: Sampling, path: [Pair]) {
  require path.size > 0, path[0] == Pair { best: 0, stroke: 0 }
  require every at in 1..path.size { is_step(path[at - 1], path[at]) }

  spec last = sampling.pair(path[path.size - 1])

  decreases path.size

  claim covers(sampling.path(path), last.best + 1, last.stroke + 1)

  rest = path[..path.size - 1]
  prove sampling.pairs(path)[..path.size - 1] == sampling.pairs(rest)
  if path.size > 1 {
    (from, to) = (path[path.size - 2], path[path.size - 1])
    start_is_covered(sampling, rest)
    skips_no_sample(from.best, to.best, sampling.best_size, sampling.points)
    skips_no_sample(from.stroke, to.stroke, sampling.stroke_size, sampling.points)
  }
}

// One of the curves has a sample for each point, so no pair repeats inside a run.
spec fn Sampling.is_fine(self) -> Bool { max(@best_size, @stroke_size) == @points }

proof fn is_apart(sampling: Sampling, i: Int, j: Int) {
  require sampling.is_fine(), 0 < i < sampling.points, 0 < j < sampling.points
  claim sampling.pair(Pair { best: i - 1, stroke: j - 1 })
    != sampling.pair(Pair { best: i, stroke: j })
}

spec fn has_no_repeats(pairs: [Pair]) -> Bool {
  every at in 1..pairs.size { pairs[at - 1] != pairs[at] }
}

proof fn nothing_to_drop(pairs: [Pair]) {
  require has_no_repeats(pairs)
  decreases pairs.size
  claim pairs.deduped() == pairs

  if pairs.size > 0 { nothing_to_drop(pairs[..pairs.size - 1]) }
}

spec fn Sampling.stands_for(self, pairs: [Pair], path: [Pair]) -> Bool {
  pairs.deduped() == @path(path) and (not @is_fine() or has_no_repeats(pairs))
}

proof fn same_after_joining(a: [Pair], b: [Pair], more: [Pair]) {
  require a.deduped() == b.deduped()
  decreases more.size
  claim (a + more).deduped() == (b + more).deduped()

  if more.size > 0 {
    rest = more[..more.size - 1]
    same_after_joining(a, b, rest)
  }
}

// A run's pairs go after those so far, or over the last one if it's the run's first.
proof fn one_more_run(sampling: Sampling, earlier: [Pair], kept: Int, runs: [Run]) {
  require runs.size > 0, sampling.stands_for(earlier, pairs_in(runs[1..]))

  spec run = runs[0]
  spec added = sampling.pairs(run.pairs())

  require run.best + run.size <= sampling.points, run.stroke + run.size <= sampling.points
  require kept == earlier.size - Int(earlier.size > 0 and earlier[earlier.size - 1] == added[0])

  claim sampling.stands_for(earlier[..kept] + added, pairs_in(runs))

  done = sampling.pairs(pairs_in(runs[1..]))
  prove sampling.pairs(pairs_in(runs)) == done + added
  same_after_joining(earlier, done, added)
  if kept < earlier.size {
    longer = earlier + [added[0]]
    same_after_joining(longer, earlier, added[1..])
  }

  if sampling.is_fine() {
    prove every k in 1..run.size { added[k - 1] != added[k] } by {
      is_apart(sampling, run.best + k, run.stroke + k)
    }
  }
}
