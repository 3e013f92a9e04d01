// Compares a stroke with the rower's best one.
import ../dtw/alignment { Pair, covers }
import ../dtw/curve { CurveError }
import ./departures { Departure, Tolerances }
import ./grid
import ./idle { IdlePercent, Margins }
import ./judging { Judgement }
import ./matching { Matcher, Matching }
import ./pairing { Pairing }
import ./percent { Percent }
import ./technique { Effort, Technique }
import ./zones { Zone, zone_count }

part comparison_model, proofs/direction, proofs/padding, proofs/timing

pub data Options {
  tolerances: Tolerances = Tolerances {},
  // What a step of warping costs, in percent of the peak. With less, more of a difference is put
  // down to timing, and with more, to force. At 0, warping hides most dips in the curve.
  warp_penalty: Percent = 25,
  // If this is given, a stroke is judged by its shape, apart from how hard and fast it was rowed.
  technique: Technique? = none,
  // If this is given, the idle samples around each drive are left out, the best's included. Choose
  // a percent that's above the sensor's noise.
  idle_percent: IdlePercent? = none,
}

pub data Comparison {
  // Where the stroke is outside the tolerances, in the order of the drive.
  departures: List<Departure>,
  // Which samples of the two curves are the same moment of the drive. They're numbered as they were
  // given, with any idle ones.
  path: List<Pair>,
  // The alignment's cost for each point, in percent of the peak. It's 0 for the same shape at any
  // strength and speed, so it ranks strokes by technique.
  shape_distance: F64,
  // How much longer the drive took than the best one, in percent. Negative is quicker.
  extra_time: F64,
  // The drive from catch to finish, 5% at a time. If the stroke is steady or hard, each force is
  // what it would be at an effort of 100.
  zones: [Zone; zone_count],
  // How hard the stroke was rowed. It's none unless strokes are judged by technique.
  effort: Effort? = none,
}

// The stroke that the rower wants to repeat.
pub type Best {
  pub readonly samples: List<i16>,
  pub readonly peak: i16,
  options: Options,
  margins: Margins,
} where margins.before + margins.after < samples.size <= alignment.max_samples and peak > 0
  claim @samples.has(@peak) and every force in @samples { force <= @peak }
  claim @margins == idle.margins(@samples, @options.idle_percent)

pub fn Best.new(samples: [i16], options: Options = Options {}) -> Best fails CurveError {
  claim never panics
  claim succeeds == (samples.size <= 16_384 and samples.any(force => force > 0))
  claim if succeeds {
    result.samples == samples and identical(result.options, options)
  }

  curve.check_size(samples)
  peak = samples.max() else never

  // Differences in force are measured against the peak.
  if peak <= 0 { fail :no_force }
  Best { samples, peak, options, margins: idle.margins(samples, options.idle_percent) }
}

// The stroke has to have the same unit of force and the same sample rate as the best one.
pub fn Best.compare(self, stroke: [i16]) -> Comparison fails CurveError {
  claim never panics
  claim terminates
  claim succeeds == (1 <= stroke.size <= 16_384)
  claim if succeeds { covers(result.path, @samples.size, stroke.size) }
  claim if succeeds { @gives(stroke, result) }
  claim if stroke == @samples { succeeds and result.departures.is_empty() }
  claim if succeeds and @takes_as_force(stroke) { result.is_force_alone(self, stroke) }
  claim if succeeds { (result.effort is none) == (@options.technique is none) }
  claim if succeeds and result.effort is some(effort) and @options.technique is some(limits) {
    effort.percent >= 0.0
      and limits.is_pressure_of(effort)
      and (stroke != @samples or effort.percent == 100.0)
      and every found in result.departures { found.difference is :during(_, _) }
  }

  curve.check_size(stroke)
  var workspace = Workspace {}
  @compare_in(edit workspace, stroke)
}

// The lists that a comparison works in. A session keeps them, to save making and clearing them for
// each stroke. No answer depends on what an earlier stroke left in them.
internal data Workspace {
  forces: grid.Room = grid.Room {},
  matcher: Matcher = Matcher {},
  pairs: Pairing = Pairing {},
  for_zones: List<F64> = [],
}

internal fn Best.compare_in(self, edit workspace: Workspace, stroke: [i16]) -> Comparison {
  require 1 <= stroke.size <= alignment.max_samples
  proved require workspace.matcher.best_totals.are_for(@drive())
  claim workspace.matcher.best_totals.are_for(@drive())
  claim covers(result.path, @samples.size, stroke.size)
  claim @gives(stroke, result)
  claim if stroke == @samples { result.departures.is_empty() }
  claim if stroke == @samples and result.effort is some(effort) { effort.percent == 100.0 }
  claim if @takes_as_force(stroke) { result.is_force_alone(self, stroke) }

  margins = idle.margins(stroke, @options.idle_percent)
  drive = margins.drive(stroke)
  workspace.forces.fill(@drive(), drive)
  curves = workspace.forces.grid(@drive(), drive)
  edit pairs = workspace.pairs
  edit room = workspace.for_zones
  var matched = workspace.matcher.find(
    curves,
    @drive(),
    drive,
    @peak,
    @options.warp_penalty,
    edit pairs,
    edit room,
  )
  spec drive_path = matched.path
  proof idle.whole_path_covers(drive_path, @margins, margins, @drive().size, drive.size)
  if @options.idle_percent is not none {
    matched.path = idle.whole_path(matched.path, @margins, margins)
  }

  extra_time = percent_longer(drive.size, @drive().size)
  as_rowed = Comparison {
    departures: departures.find(matched.zones, extra_time, @options.tolerances),
    path: matched.path,
    shape_distance: matched.distance,
    extra_time,
    zones: matched.zones,
  }

  prove as_rowed.measures_the_drives(self, @drive_in(stroke), drive_path)
  prove @gives_as_rowed(stroke, as_rowed)
  limits = @options.technique else return as_rowed
  judged = judging.judge(curves, pairs, F64(@peak), as_rowed.zones, limits, edit room)
  as_rowed.by_technique(judged, @options.tolerances)
}

// The best's idle samples are left out like any stroke's, or it would differ from itself.
internal inline fn Best.drive(self) -> [i16] { @margins.drive(@samples) }

fn Comparison.by_technique(take self, judged: Judgement, tolerances: Tolerances) -> Comparison {
  claim result.is_by_technique(old self, judged, tolerances)

  // The drive's duration isn't judged, so it's given as no extra time.
  found = if judged.effort.pressure is :light {
    []
  } else {
    departures.find(judged.zones, 0.0, tolerances)
  }

  Comparison { ..self, effort: judged.effort, zones: judged.zones, departures: found }
}

inline fn percent_longer(size: Size, best_size: Size) -> F64 {
  claim if size == best_size and 1 <= size <= alignment.max_samples { result == 0.0 }

  100.0 * F64(size - best_size) / F64(best_size)
}
