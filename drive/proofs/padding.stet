// Why more idle samples around a stroke change nothing but its path.
part of comparison

pub proof fn padding_changes_only_the_path(
  best: Best,
  stroke: [i16],
  longer: [i16],
  start: Int,
  a: Comparison,
  b: Comparison,
) {
  require best.options.idle_percent is some(percent)
    and idle.is_padded(stroke, longer, start, percent)
  require best.gives(stroke, a), best.gives(longer, b)
  claim identical(b, Comparison { ..a, path: b.path })

  idle.padding_keeps_the_drive(stroke, longer, start, best.options.idle_percent else never)
  prove best.drive_in(longer) == best.drive_in(stroke)
  prove every x: Comparison, y: Comparison {
    if best.gives_as_rowed(stroke, x) and best.gives_as_rowed(longer, y) {
      identical(y, Comparison { ..x, path: y.path })
    }
  }
}
