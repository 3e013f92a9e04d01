// Comparing a stroke with the best one, a point at a time and with no shortcuts. The package has to
// give exactly these answers, to the last bit, so this must share no code with it.
import rowing { Comparison, Departure, Difference, Fault, Options, Pair, Phase, Tolerances, Zone }
import rowing { Effort, Pressure, Technique }
import ./plain

pub fn compare(best: [i16], stroke: [i16], options: Options) -> Comparison {
  percent = options.idle_percent else return compare_drives(best, stroke, options)
  (best_first, best_last) = ends_of_drive(best, percent)
  (first, last) = ends_of_drive(stroke, percent)
  drives = compare_drives(best[best_first..best_last + 1], stroke[first..last + 1], options)

  var pairs = drives.path.map(pair => (best_first + pair.best, first + pair.stroke))
  for at in 0..stroke.size {
    if at < first { pairs.push((0, at)) }
    if at > last { pairs.push((best.size - 1, at)) }
  }

  for at in 0..best.size {
    if at < best_first { pairs.push((at, first)) }
    if at > best_last { pairs.push((at, last)) }
  }

  Comparison { ..drives, path: pairs.sorted().map(pair => Pair { best: pair.0, stroke: pair.1 }) }
}

// The indexes of the drive's first and last samples.
pub fn ends_of_drive(samples: [i16], percent: Int) -> (Int, Int) {
  highest = Int(samples.max() else panic("a curve has samples"))
  if highest <= 0 { return (0, samples.size - 1) }

  var active = List<Int>()
  for at, force in samples {
    if 100 * Int(force) > percent * highest { active.push(at) }
  }

  (max(active[0] - 1, 0), min(active[active.size - 1] + 1, samples.size - 1))
}

fn compare_drives(best: [i16], stroke: [i16], options: Options) -> Comparison {
  peak = F64(best.max() else panic("the best stroke has samples"))
  points = max(100, max(best.size, stroke.size))
  (best_forces, stroke_forces) = (stretch(best, points), stretch(stroke, points))
  (path, shape_distance) = matching(best_forces, stroke_forces, peak, options.warp_penalty)
  zones = measure(best_forces, stroke_forces, path, peak)
  extra_time = 100.0 * F64(stroke.size - best.size) / F64(best.size)
  as_rowed = Comparison {
    departures: departures(zones, extra_time, options.tolerances),
    path: sample_path(path, points, best.size, stroke.size),
    shape_distance,
    extra_time,
    zones,
  }

  limits = options.technique else return as_rowed
  effort = effort_of(levels_of(best_forces, path, peak), zones, limits)
  if effort.pressure == :light { return Comparison { ..as_rowed, effort, departures: [] } }

  at_full_effort = stroke_forces.map(force => 100.0 / effort.percent * force)
  shape = measure(best_forces, at_full_effort, path, peak)
  faults = departures(shape, extra_time, options.tolerances)
    .filter(found => found.difference is :during(_, _))
  Comparison { ..as_rowed, effort, zones: shape, departures: faults }
}

// `==` alone would let -0.0 pass for 0.0.
pub fn is_identical(a: Comparison, b: Comparison) -> Bool { a == b and bits(a) == bits(b) }

fn bits(comparison: Comparison) -> List<(u64, u64)> {
  comparison.zones.map(zone => (zone.force.bits(), zone.drift.bits()))
    + [(comparison.shape_distance.bits(), comparison.extra_time.bits())]
}

pub fn stretch(samples: [i16], points: Int) -> List<F64> {
  intervals = points - 1
  List.filled_by(points, point => {
    position = point * (samples.size - 1)
    (before, past) = (position / intervals, position % intervals)
    rise = if past == 0 { 0 } else { Int(samples[before + 1]) - samples[before] }
    F64(samples[before]) + F64(rise * past) / F64(intervals)
  })
}

pub fn sample_path(path: [Pair], points: Int, best_size: Int, stroke_size: Int) -> List<Pair> {
  intervals = points - 1
  var samples = path.map(pair => Pair {
    best: (pair.best * (best_size - 1) + intervals / 2) / intervals,
    stroke: (pair.stroke * (stroke_size - 1) + intervals / 2) / intervals,
  })

  samples.dedup()
  samples
}

// Returns the path and its distance.
fn matching(best: [F64], stroke: [F64], peak: F64, warp_penalty: Int) -> (List<Pair>, F64) {
  strength = overall_strength(best, stroke)
  even_path = List.filled_by(best.size, point => Pair { best: point, stroke: point })
  even = min(
    even_distance(best, stroke, strength),
    even_distance(best, stroke, median_ratio(best, stroke, peak) else strength),
  )

  is_force = is_only_harder_or_softer(best, stroke, even_path, peak)
    or is_one_stretch_at_its_effort(best, stroke, even_path, peak)
  if warp_penalty > 0 and is_force { return (even_path, even) }

  scaled_height = 10_000.0 / max(1.0, height(stroke) / height(best) / strength)
  scale = scaled_height / height(best)
  scaled_peak = scaled_height * (peak_of(best) / height(best))
  penalty = u16(rounded(F64(warp_penalty) * scaled_peak / 100.0))
  aligned = plain.align(scaled(best, scale), scaled(stroke, scale / strength), penalty)
  warped = 100.0 * F64(aligned.cost) / (F64(best.size) * scaled_peak)
  if warped < even { (aligned.path, warped) } else { (even_path, even) }
}

fn is_only_harder_or_softer(best: [F64], stroke: [F64], even_path: [Pair], peak: F64) -> Bool {
  agreeing =
    even_path.count(pair => 100.0 * (stroke[pair.stroke] - best[pair.best]).abs() <= 3.0 * peak)
  zones = measure(best, stroke, even_path, peak)
  2 * agreeing > best.size
    and zones.any(zone => zone.force > 2.0) != zones.any(zone => zone.force < -2.0)
    and not is_a_moved_peak(best, stroke)
}

pub fn is_a_moved_peak(best: [F64], stroke: [F64]) -> Bool {
  best_top = top_of(best) else return false
  top = top_of(stroke) else return false
  var moved: List<F64> = [stroke[top]]
  for (best_room, room, way) in [
    (best_top, top, -1),
    (best.size - 1 - best_top, best.size - 1 - top, 1),
  ] {
    side = List.filled_by(
      best_room,
      k => stroke[top + way * (((k + 1) * room + best_room / 2) / best_room)],
    )
    moved = if way < 0 { side.reversed() + moved } else { moved + side }
  }

  left = List.filled_by(best.size, at => best[best_top] / stroke[top] * moved[at] - best[at])
  gaps = List.filled_by(best.size, at => stroke[at] - best[at])
  100 * (top - best_top).abs() > 3 * best.size
    and 100.0 * left.sum(gap => gap.abs()) <= 2.0 * best[best_top] * F64(best.size)
    and 6.0 * left.sum(gap => gap.abs()) < gaps.sum(gap => gap.abs())
}

fn top_of(forces: [F64]) -> Int? {
  peak = peak_of(forces)
  forces.find_where(force => force == peak)
}

fn is_one_stretch_at_its_effort(best: [F64], stroke: [F64], even_path: [Pair], peak: F64) -> Bool {
  (levels, zones) = (levels_of(best, even_path, peak), measure(best, stroke, even_path, peak))
  effort = effort_of(levels, zones, Technique {}).percent
  if effort == 0.0 { return false }

  gaps = List.filled_by(20, at => 100.0 / effort * (levels[at] + zones[at].force) - levels[at])
  along = if gaps.sum() > 0.0 { gaps } else { gaps.map(gap => -gap) }
  pulling = List.filled_by(20, at => at).filter(at => levels[at] > 2.0)
  is_at_an_end = pulling.is_empty()
    or (along.first_items(pulling[0] + 2) + along.last_items(21 - pulling[pulling.size - 1])).any(
      gap => gap > 1.0
    )
  peak_gap = 100.0 * (100.0 / effort * (held_peak(stroke) / held_peak(best)) - 1.0)
  if is_at_an_end and peak_gap.abs() > 2.0 { return false }

  others = along.filter(gap => gap < 0.0).map(gap => -gap)
  along.count(gap => gap > 2.0) <= 8
    and (if is_at_an_end { 8.0 } else { 3.0 }) * others.sum()
      <= along.filter(gap => gap > 0.0).sum()
}

fn overall_strength(best: [F64], stroke: [F64]) -> F64 {
  by_peak = held_peak(stroke) / held_peak(best)
  by_total = stroke.sum(force => max(force, 0.0)) / best.sum(force => max(force, 0.0))
  if by_peak == 0.0 { 1.0 } else { by_peak.clamp(min(1.0, by_total), max(1.0, by_total)) }
}

pub fn median_ratio(best: [F64], stroke: [F64], peak: F64) -> F64? {
  var ratios = List<F64>()
  for point, force in best {
    if force > 0.1 * peak and stroke[point] > 0.0 { ratios.push(stroke[point] / force) }
  }

  if ratios.is_empty() { return none }
  ratios.sort()
  ratios[ratios.size / 2]
}

pub fn even_distance(best: [F64], stroke: [F64], strength: F64) -> F64 {
  var total = 0.0
  for point, force in best { total += (stroke[point] - strength * force).abs() }
  100.0 * total / (F64(best.size) * strength * peak_of(best))
}

fn height(forces: [F64]) -> F64 {
  var tallest = 0.0
  for force in forces { tallest = max(tallest, force.abs()) }
  tallest
}

fn peak_of(forces: [F64]) -> F64 {
  var peak = 0.0
  for force in forces { peak = max(peak, force) }
  if peak >= 1.0 { peak } else { height(forces) }
}

fn held_peak(forces: [F64]) -> F64 {
  reach = forces.size / 20
  var held = 0.0
  for last in reach..forces.size { held = max(held, min(forces[last - reach], forces[last])) }
  if held >= 1.0 { held } else { peak_of(forces) }
}

fn scaled(forces: [F64], scale: F64) -> List<i16> {
  forces.map(force => i16(rounded(force * scale)))
}

fn rounded(value: F64) -> Int { value.round().to_int() else panic("forces are finite") }

fn measure(best: [F64], stroke: [F64], path: [Pair], peak: F64) -> [Zone; 20] {
  var pairs = [0; 20], forces = [0.0; 20], drifts = [0; 20]
  for pair in path {
    zone = pair.best * 20 / best.size
    pairs[zone] += 1
    forces[zone] += stroke[pair.stroke] - best[pair.best]
    drifts[zone] += pair.stroke - pair.best
  }

  var zones = [Zone { force: 0.0, drift: 0.0 }; 20]
  for at in 0..20 {
    zones[at] = Zone {
      force: 100.0 * forces[at] / (F64(pairs[at]) * peak),
      drift: 100.0 * F64(drifts[at]) / F64(pairs[at] * (best.size - 1)),
    }
  }

  zones
}

// The best's mean force over each zone's pairs, in percent of its peak.
fn levels_of(best: [F64], path: [Pair], peak: F64) -> List<F64> {
  var forces = List.filled(20, List<F64>())
  for pair in path { forces[pair.best * 20 / best.size].push(best[pair.best]) }
  forces.map(zone => 100.0 * zone.sum() / (F64(zone.size) * peak))
}

fn effort_of(levels: [F64], zones: [Zone], limits: Technique) -> Effort {
  var shares = List<F64>()
  for at, level in levels {
    if level > 0.0 and levels.all(other => level >= other / 4.0) {
      shares.push(1.0 + zones[at].force / level)
    }
  }

  shares.sort()
  while shares.size > 2 { shares = copy shares[1..shares.size - 1] }
  share = if shares.is_empty() { 1.0 } else { shares.sum() / F64(shares.size) }
  percent = (max(share, 0.0) * 1e11).round() / 1e9

  var pressure = Pressure.steady
  if percent >= F64(limits.hard_from) - 0.5 { pressure = :hard }
  if percent < F64(limits.light_below) - 0.5 { pressure = :light }
  Effort { percent, pressure }
}

pub fn departures(zones: [Zone], extra_time: F64, tolerances: Tolerances) -> List<Departure> {
  var found = List<Departure>()
  if extra_time.abs() > tolerances.time {
    difference: Difference = if extra_time > 0.0 { :slower } else { :quicker }
    found.push(Departure { difference, from: 0, to: 100, amount: extra_time.abs() })
  }

  for at, zone in zones {
    if zone.force.abs() > tolerances.force {
      fault: Fault = if zone.force > 0.0 { :force_high } else { :force_low }
      add_zone(edit found, 5 * at, fault, zone.force.abs())
    }

    if zone.drift.abs() > tolerances.drift {
      fault: Fault = if zone.drift > 0.0 { :late } else { :early }
      add_zone(edit found, 5 * at, fault, zone.drift.abs())
    }
  }

  found
}

fn add_zone(edit found: List<Departure>, from: Int, fault: Fault, amount: F64) {
  phase = Phase.all.first_where(part => from < part.to) else panic("the last phase ends at 100")
  difference = Difference.during(phase, fault)
  if edit found.last_where(other => other.difference == difference and other.to == from)
      is some(open) {
    open.to = from + 5
    open.amount = max(open.amount, amount)
  } else {
    found.push(Departure { difference, from, to: from + 5, amount })
  }
}
