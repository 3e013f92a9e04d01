// Judges a stroke by technique. It finds the stroke's effort, and then measures the stroke again at
// an effort of 100. Both go by the pairs that matching chose, so judging never changes the timing.
import ../dtw/alignment { Pair }
import ./grid { Grid }
import ./pairing { Pairing, best_levels_along }
import ./technique { Effort, Technique }
import ./zones { Zone, zone_count }

// A stroke's effort, and the zones that it's judged by.
pub data Judgement { effort: Effort, zones: [Zone; zone_count] }

// `as_rowed` has the stroke's zones along those pairs. A light stroke keeps them.
pub fn judge(
  curves: Grid,
  pairs: Pairing,
  best_peak: F64,
  as_rowed: [Zone; zone_count],
  limits: Technique,
  edit room: List<F64>,
) -> Judgement {
  spec path = pairs.path(curves.points)

  proved require pairs.spans(curves.points)
  proved require zones.are_along(as_rowed, curves, zones.as_rowed, path, best_peak)
  claim identical(result, judgement_of(curves, path, best_peak, limits))
  claim if every zone in as_rowed { zone.force == 0.0 } {
    result.effort.percent == 100.0 and identical(result.zones, as_rowed)
  }

  claim every at in 0..zone_count { identical(result.zones[at].drift, as_rowed[at].drift) }

  effort = limits.effort(pairs.best_levels(curves, best_peak, edit room), as_rowed)
  if effort.pressure is :light { return Judgement { effort, zones: as_rowed } }

  gain = 100.0 / effort.percent
  prove if effort.percent == 100.0 { identical(gain, zones.as_rowed) }
  Judgement { effort, zones: pairs.measure(curves, gain, best_peak, edit room) }
}

// What's found by technique along a path.
pub spec fn judgement_of(
  curves: Grid,
  path: [Pair],
  best_peak: F64,
  limits: Technique,
) -> Judgement {
  require zones.is_on_grid(path, curves.points)

  as_rowed = zones.all_along(curves, zones.as_rowed, path, best_peak)
  effort = limits.effort(best_levels_along(curves, path, best_peak), as_rowed)
  gain = if effort.pressure is :light { zones.as_rowed } else { 100.0 / effort.percent }
  Judgement { effort, zones: zones.all_along(curves, gain, path, best_peak) }
}
