// Why the whole path covers both curves, and why more idle samples leave a drive as it was.
part of idle

pub proof fn whole_path_covers(
  path: [Pair],
  best: Margins,
  stroke: Margins,
  best_size: Int,
  stroke_size: Int,
) {
  require covers(path, best_size, stroke_size), best_size <= max_samples, stroke_size <= max_samples
  claim is_in_range(path)
  claim covers(
    whole_path_of(path, best, stroke),
    best.before + best_size + best.after,
    stroke.before + stroke_size + stroke.after,
  )
  claim if best == Margins {} and stroke == Margins {} { whole_path_of(path, best, stroke) == path }

  stays_inside(path, best_size, stroke_size)
}

proof fn stays_inside(path: [Pair], best_size: Int, stroke_size: Int) {
  require covers(path, best_size, stroke_size)
  decreases path.size
  claim every pair in path {
    0 <= pair.best < best_size and 0 <= pair.stroke < stroke_size
  }

  if path.size > 1 {
    before = path[path.size - 2]
    stays_inside(path[..path.size - 1], before.best + 1, before.stroke + 1)
  }
}

pub proof fn padding_keeps_the_drive(
  stroke: [i16],
  longer: [i16],
  start: Int,
  percent: IdlePercent,
) {
  require is_padded(stroke, longer, start, percent), longer.size <= max_samples
  claim margins(longer, percent).drive(longer) == margins(stroke, percent).drive(stroke)

  // The highest sample stays the same, and so does what's idle.
  prove longer.max() == stroke.max()
}
