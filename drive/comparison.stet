// Compares a stroke with the rower's best one.
import ../dtw/alignment { Pair, covers }
import ../dtw/curve { CurveError }
import ./departures { Departure, Tolerances }
import ./matching { Matching, Workspace }
import ./zones { Zone, zone_count }

pub type Percent = matching.Percent

pub data Options {
  tolerances: Tolerances = Tolerances {},
  // What a step of warping costs, in percent of the peak. With less, more of a difference is put
  // down to timing, and with more, to force. At 0, warping hides most dips in the curve.
  warp_penalty: Percent = 25,
}

pub data Comparison {
  // Where the stroke is outside the tolerances, in the order of the drive.
  departures: List<Departure>,
  // Which samples of the two curves are the same moment of the drive.
  path: List<Pair>,
  // The alignment's cost for each point, in percent of the peak. It's 0 for the same shape at any
  // strength and speed, so it ranks strokes by technique.
  shape_distance: F64,
  // How much longer the drive took than the best one, in percent. Negative is quicker.
  extra_time: F64,
  // The drive from catch to finish, 5% at a time.
  zones: [Zone; zone_count],
}

// The stroke that the rower wants to repeat.
pub type Best { pub readonly samples: List<i16>, pub readonly peak: i16, options: Options }
  where 1 <= samples.size <= alignment.max_samples and peak > 0
  claim @samples.has(@peak) and every force in @samples { force <= @peak }

pub fn Best.new(samples: [i16], options: Options = Options {}) -> Best fails CurveError {
  claim succeeds == (samples.size <= 16_384 and samples.any(force => force > 0))
  claim if succeeds {
    result.samples == samples and identical(result.options, options)
  }

  curve.check_size(samples)
  peak = samples.max() else panic("the size was just checked")

  // Differences in force are measured against the peak.
  if peak <= 0 { fail :no_force }
  Best { samples, peak, options }
}

// The one comparison of a stroke with the best. It doesn't depend on any earlier stroke.
pub spec fn Best.gives(self, stroke: [i16], found: Comparison) -> Bool {
  matched = Matching { path: found.path, distance: found.shape_distance, zones: found.zones }
  1 <= stroke.size <= alignment.max_samples
    and matching.is_matching_of(matched, @samples, stroke, @peak, @options.warp_penalty)
    and identical(found.extra_time, 100.0 * F64(stroke.size - @samples.size) / F64(@samples.size))
    and identical(
      found.departures,
      departures.find(found.zones, found.extra_time, @options.tolerances),
    )
}

pub proof fn only_one_is_given(best: Best, stroke: [i16], a: Comparison, b: Comparison) {
  require best.gives(stroke, a), best.gives(stroke, b)
  claim identical(a, b)

  prove identical(a.zones, b.zones)
}

// The stroke has to have the same unit of force and the same sample rate as the best one.
pub fn Best.compare(self, stroke: [i16]) -> Comparison fails CurveError {
  claim succeeds == (1 <= stroke.size <= 16_384)
  claim if succeeds { covers(result.path, @samples.size, stroke.size) }
  claim if succeeds { @gives(stroke, result) }
  claim if succeeds {
    identical(
      result.departures,
      departures.find(result.zones, result.extra_time, @options.tolerances),
    )
  }

  curve.check_size(stroke)
  var workspace = Workspace {}
  @compare_in(edit workspace, stroke)
}

internal fn Best.compare_in(self, edit workspace: Workspace, stroke: [i16]) -> Comparison {
  require 1 <= stroke.size <= alignment.max_samples
  proved require workspace.best_totals.are_for(@samples)
  claim workspace.best_totals.are_for(@samples)
  claim covers(result.path, @samples.size, stroke.size)
  claim @gives(stroke, result)

  matched = workspace.find(@samples, stroke, @peak, @options.warp_penalty)
  extra_time = 100.0 * F64(stroke.size - @samples.size) / F64(@samples.size)
  Comparison {
    departures: departures.find(matched.zones, extra_time, @options.tolerances),
    path: matched.path,
    shape_distance: matched.distance,
    extra_time,
    zones: matched.zones,
  }
}
