// Why judging by technique never changes the alignment, or what's early or late.
part of comparison

// `on` is what a best stroke gives by technique, and `off` is what it gives without the option.
pub proof fn technique_keeps_timing(best: Best, stroke: [i16], off: Comparison, on: Comparison) {
  require best.gives_as_rowed(stroke, off), best.gives(stroke, on)

  claim on.path == off.path
    and identical(on.shape_distance, off.shape_distance)
    and identical(on.extra_time, off.extra_time)
  claim every at in 0..zone_count { identical(on.zones[at].drift, off.zones[at].drift) }
  claim if on.effort?.pressure == :light { identical(on.zones, off.zones) }
  claim if on.effort?.pressure != :light {
    departures.has_timing_of(on.departures, off.departures)
      and departures.has_timing_of(off.departures, on.departures)
  }

  tolerances = best.options.tolerances
  if on.effort?.pressure is some(:steady | :hard) {
    departures.drift_decides_timing(on.zones, 0.0, off.zones, off.extra_time, tolerances)
    departures.drift_decides_timing(off.zones, off.extra_time, on.zones, 0.0, tolerances)
  }
}
