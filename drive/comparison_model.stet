// What a comparison has to be, in the terms that the claims of comparison.stet use. It's built
// up in three layers:
// - Comparison.measures_the_drives matches the two drives, and finds the departures.
// - Best.gives_as_rowed adds the idle samples back into the path.
// - Best.gives then judges that by technique, if the option is on. It's the whole answer.
part of comparison

// The part of a stroke that's judged.
pub spec fn Best.drive_in(self, stroke: [i16]) -> [i16] {
  require 1 <= stroke.size <= alignment.max_samples
  claim 1 <= result.size <= stroke.size
  claim if @options.idle_percent is none { result == stroke and @drive() == @samples }

  idle.margins(stroke, @options.idle_percent).drive(stroke)
}

// The one comparison of a stroke with the best. It doesn't depend on any earlier stroke.
pub spec fn Best.gives(self, stroke: [i16], found: Comparison) -> Bool {
  limits = @options.technique else return @gives_as_rowed(stroke, found)
  any as_rowed: Comparison {
    @gives_as_rowed(stroke, as_rowed)
      and @judgement_for(@drive_in(stroke), limits) is some(judged)
      and found.is_by_technique(as_rowed, judged, @options.tolerances)
  }
}

// What it is with the option for technique off.
pub spec fn Best.gives_as_rowed(self, stroke: [i16], found: Comparison) -> Bool {
  1 <= stroke.size <= alignment.max_samples and any path: List<Pair> {
    found.measures_the_drives(self, @drive_in(stroke), path)
      and idle.is_in_range(path)
      and found.path
        == idle.whole_path_of(path, @margins, idle.margins(stroke, @options.idle_percent))
  }
}

// All of that but the comparison's own path. `path` is the one over the two drives.
spec fn Comparison.measures_the_drives(self, best: Best, drive: [i16], path: List<Pair>) -> Bool {
  require 1 <= drive.size <= alignment.max_samples

  matched = Matching { path, distance: @shape_distance, zones: @zones }
  best_size = best.drive().size
  matching.is_matching_of(matched, best.drive(), drive, best.peak, best.options.warp_penalty)
    and identical(@extra_time, 100.0 * F64(drive.size - best_size) / F64(best_size))
    and identical(@departures, departures.find(@zones, @extra_time, best.options.tolerances))
    and @effort is none
}

// The pairs of points that are compared, once both drives are stretched to one grid.
pub spec fn Best.grid_path(self, drive: [i16]) -> [Pair] {
  require 1 <= drive.size <= alignment.max_samples

  matching.chosen(grid.grid_of(@drive(), drive), F64(@peak), @options.warp_penalty).0
}

spec fn Best.judgement_for(self, drive: [i16], limits: Technique) -> Judgement? {
  require 1 <= drive.size <= alignment.max_samples

  (curves, path) = (grid.grid_of(@drive(), drive), @grid_path(drive))
  if not zones.is_on_grid(path, curves.points) or not covers(path, curves.points, curves.points) {
    return none
  }

  judging.judgement_of(curves, path, F64(@peak), limits)
}

spec fn Comparison.is_by_technique(
  self,
  as_rowed: Comparison,
  judged: Judgement,
  tolerances: Tolerances,
) -> Bool {
  identical(self, Comparison {
    ..as_rowed,
    effort: judged.effort,
    zones: judged.zones,
    departures: @departures,
  }) and @has_its_departures(tolerances)
}

// A light stroke has no departures, and a steady or hard one has those of its zones alone.
pub spec fn Comparison.has_its_departures(self, tolerances: Tolerances) -> Bool {
  match @effort?.pressure {
    none => identical(@departures, departures.find(@zones, @extra_time, tolerances))
    some(:light) => @departures.size == 0
    some(:steady | :hard) => identical(@departures, departures.find(@zones, 0.0, tolerances))
  }
}

pub proof fn only_one_is_given(best: Best, stroke: [i16], a: Comparison, b: Comparison) {
  require best.gives(stroke, a), best.gives(stroke, b)
  claim identical(a, b)
}

// The stroke agrees with the best over most of the drive, either as it was rowed or at an effort of
// 100, and is only harder or only softer in the rest, and not because its peak has moved.
pub spec fn Best.takes_as_force(self, stroke: [i16]) -> Bool {
  1 <= stroke.size <= alignment.max_samples
    and matching.is_force(
      grid.grid_of(@drive(), @drive_in(stroke)),
      F64(@peak),
      @options.warp_penalty,
    )
}

// Nothing is early or late. Unless it's been scaled to an effort of 100, each zone's force is the
// plain mean of its own points.
pub spec fn Comparison.is_force_alone(self, best: Best, stroke: [i16]) -> Bool {
  require 1 <= stroke.size <= alignment.max_samples

  curves = grid.grid_of(best.drive(), best.drive_in(stroke))
  (every found in @departures { found.difference is not :during(_, :early | :late) })
    and (@effort?.pressure is some(:steady | :hard)
      or zones.are_along(
        @zones,
        curves,
        zones.as_rowed,
        grid.unwarped_path(curves.points),
        F64(best.peak),
      ))
}
