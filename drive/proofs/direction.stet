// Why a fault of force is never reported as its opposite, or where there's none.
part of comparison

// By technique, a zone is only force high if the stroke, at an effort of 100, is above the best at
// some pair of points that was compared there. It's only force low if it's below.
pub proof fn force_has_its_direction(
  best: Best,
  stroke: [i16],
  found: Comparison,
  effort: Effort,
  zone: Int,
) {
  require best.gives(stroke, found), identical(found.effort, effort), 0 <= zone < zone_count

  spec curves = grid.grid_of(best.drive(), best.drive_in(stroke))
  spec (path, gain) = (best.grid_path(best.drive_in(stroke)), 100.0 / effort.percent)
  claim if any one in found.departures { one.reports(zone, :force_high) } {
    zones.is_above_in(curves, gain, path, zone)
  }

  claim if any one in found.departures { one.reports(zone, :force_low) } {
    zones.is_below_in(curves, gain, path, zone)
  }

  if effort.pressure is :light { return }
  tolerances = best.options.tolerances
  prove identical(found.departures, departures.find(found.zones, 0.0, tolerances))
  prove identical(found.zones[zone], zones.zone_along(curves, gain, path, F64(best.peak), zone))
  prove every one in found.departures, fault: departures.Fault {
    if one.reports(zone, fault) { departures.has_fault(found.zones[zone], fault, tolerances) }
  }

  zones.force_comes_from_a_pair(curves, gain, path, F64(best.peak), zone)
}
