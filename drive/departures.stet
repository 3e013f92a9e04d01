// Decides which differences are worth telling the rower about, and names them in a rower's words.
import masks
import ./zones { Zone, zone_count }

part proofs/departures

const zone_percent = 100 / zone_count

// The parts of the drive. `from` and `to` are in percent of the best stroke's drive.
pub table Phase | from: Int | to: Int | title: Str {
  catch         | 0         | 15      | "catch"
  legs          | 15        | 50      | "leg drive"
  body          | 50        | 75      | "body swing"
  finish        | 75        | 100     | "finish"
}

pub table Fault | title: Str {
  force_high    | "force high"
  force_low     | "force low"
  early         | "early"
  late          | "late"
}

pub type Difference = during(Phase, Fault) | slower | quicker

pub Difference is Shown {
  fn text(self) -> Text {
    match self {
      :during(phase, fault) => "{fault.title} in the {phase.title}"
      :slower => "slower drive"
      :quicker => "quicker drive"
    }
  }
}

// A stretch of the drive that's outside a tolerance. `from` and `to` are in percent of the best
// stroke's drive, and `amount` is the largest difference there, in the tolerance's unit.
pub data Departure { difference: Difference, from: Int, to: Int, amount: F64 }

pub type Tolerance = F64 where it >= 0.0

// A difference has to be greater than these to be a departure.
pub data Tolerances {
  force: Tolerance = 5.0,  // In percent of the best stroke's peak.
  drift: Tolerance = 3.0,  // In percent of the drive.
  time: Tolerance = 5.0,   // In percent of the best stroke's duration.
}

pub spec fn has_fault(zone: Zone, fault: Fault, tolerances: Tolerances) -> Bool {
  match fault {
    :force_high => zone.force > tolerances.force
    :force_low => zone.force < -tolerances.force
    :early => zone.drift < -tolerances.drift
    :late => zone.drift > tolerances.drift
  }
}

pub spec fn amount_of(zone: Zone, fault: Fault) -> F64 {
  if fault is :force_high | :force_low { zone.force.abs() } else { zone.drift.abs() }
}

// The zones first..end are in the phase and all have the fault, and it goes no further there.
pub spec fn is_stretch(
  measured: [Zone; zone_count],
  tolerances: Tolerances,
  phase: Phase,
  fault: Fault,
  first: Int,
  end: Int,
) -> Bool {
  0 <= first < end <= zone_count
    and phase.from <= 5 * first
    and 5 * end <= phase.to
    and (every at in first..end { has_fault(measured[at], fault, tolerances) })
    and (first == 0
      or 5 * first == phase.from
      or not has_fault(measured[first - 1], fault, tolerances))
    and (end == zone_count
      or 5 * end == phase.to
      or not has_fault(measured[end], fault, tolerances))
}

// A departure's name, place and amount are those of a real difference.
pub spec fn is_real(
  found: Departure,
  measured: [Zone; zone_count],
  extra_time: F64,
  tolerances: Tolerances,
) -> Bool {
  (first, end) = (found.from / 5, found.to / 5)
  is_whole_drive = found.from == 0 and found.to == 100 and found.amount == extra_time.abs()
  match found.difference {
    :slower => extra_time > tolerances.time and is_whole_drive
    :quicker => extra_time < -tolerances.time and is_whole_drive
    :during(phase, fault) => found.from == 5 * first
      and found.to == 5 * end
      and is_stretch(measured, tolerances, phase, fault, first, end)
      and (every at in first..end { amount_of(measured[at], fault) <= found.amount })
      and (any at in first..end { amount_of(measured[at], fault) == found.amount })
  }
}

pub spec fn Departure.reports(self, zone: Int, fault: Fault) -> Bool {
  @difference is :during(_, other) and other == fault and @from <= 5 * zone < @to
}

// The duration comes first, and where two stretches begin together, force comes before drift.
pub spec fn Departure.rank(self) -> Int {
  match @difference {
    :during(_, fault) => 2 * (@from / 5) + Int(fault is :early | :late)
    else => -1
  }
}

// Everything that's early or late in `other` is in `found` too, in the same place and by as much.
pub spec fn has_timing_of(found: [Departure], other: [Departure]) -> Bool {
  every one in other {
    if one.difference is :during(_, :early | :late) { found.has(one) }
  }
}

// Returns the departures in the order that they begin.
pub simd fn find(
  measured: [Zone; zone_count],
  extra_time: F64,
  tolerances: Tolerances,
) -> List<Departure> {
  claim result.is_empty()
    == not (extra_time.abs() > tolerances.time or any zone in measured {
      zone.force.abs() > tolerances.force or zone.drift.abs() > tolerances.drift
    })

  // Nothing is made up, nothing is missed, and nothing is listed twice.
  claim every found in result { is_real(found, measured, extra_time, tolerances) }
  claim if extra_time.abs() > tolerances.time {
    result.size > 0 and result[0].difference is :slower | :quicker
  }

  claim every at in 0..zone_count, fault: Fault {
    if has_fault(measured[at], fault, tolerances) {
      any found in result { found.reports(at, fault) }
    }
  }

  claim if every zone in measured { zone.drift == 0.0 } {
    every found in result { found.difference is not :during(_, :early | :late) }
  }

  claim every at in 1..result.size { result[at - 1].rank() < result[at].rank() }

  var values = [0.0; 64]
  for at in 0..zone_count {
    invariant every k in 0..64 {
      identical(values[k], if k < 2 * at { value_at(measured, k) } else { 0.0 })
    }

    (values[2 * at], values[2 * at + 1]) = (measured[at].force, measured[at].drift)
  }

  marks = Marks(values, tolerances)
  proof are_joined_if_made(marks, values, measured, tolerances)
  var starts = marks.outside & ~marks.goes_on

  var found = List<Departure>()
  is_off_time = extra_time.abs() > tolerances.time
  found.reserve_exact(Int(is_off_time) + starts.count_ones())
  if is_off_time {
    difference: Difference = if extra_time > 0.0 { :slower } else { :quicker }
    found.push(Departure { difference, from: 0, to: 100, amount: extra_time.abs() })
  }

  spec var done = 0
  while starts != 0 {
    invariant every k in 0..64 { has_bit(starts, k) == (k >= done and marks.starts_at(k)) }
    invariant every one in found {
      is_real(one, measured, extra_time, tolerances) and one.rank() < done
    }

    invariant every k in 0..done {
      if marks.starts_at(k) {
        any one in found { one.rank() == k }
      }
    }

    decreases starts

    place = masks.first_set_bit(starts)
    starts = masks.clear_first_set_bit(starts)
    next = marks.departure_from(place, values)
    proof is_real_if_marked(next, place, marks, values, measured, extra_time, tolerances)
    found.push(next)
    spec done = place + 1
  }

  prove every at in 0..zone_count, fault: Fault {
    if has_fault(measured[at], fault, tolerances) {
      any one in found { one.reports(at, fault) }
    }
  } by {
    is_reported(found, at, fault, marks, values, measured, extra_time, tolerances)
  }

  prove if every zone in measured { zone.drift == 0.0 } {
    every one in found { one.difference is not :during(_, :early | :late) }
  } by {
    prove every one in found { one.difference is not :during(_, :early | :late) } by {
      needs_drift(one, measured, extra_time, tolerances)
    }
  }

  proof is_empty_if_all_is_well(found, measured, extra_time, tolerances)
  found
}

// Each zone has two places: its force's, and then its drift's. These have a bit for each place.
type Marks { outside: u64, high: u64, goes_on: u64 }

inline fn Marks.new(values: [F64; 64], tolerances: Tolerances) -> Marks {
  claim result.are_for(values, tolerances)
  claim result.goes_on == continued(result.outside, result.high)

  var limits = [0.0; 64]
  for k in 0..64 {
    limits[k] = if k % 2 == 0 { tolerances.force } else { tolerances.drift }
  }

  outside = masks.bitmask_x64(k => values[k].abs() > limits[k])
  high = masks.bitmask_x64(k => values[k] > 0.0)
  Marks { outside, high, goes_on: continued(outside, high) }
}

// A departure goes on from the zone before if that has the same fault and the same phase.
inline fn continued(outside: u64, high: u64) -> u64 {
  outside & (outside <<% 2) & ~(high ^ (high <<% 2)) & ~phase_starts
}

inline fn Marks.departure_from(self, place: Int, values: [F64; 64]) -> Departure {
  require 0 <= place < 2 * zone_count
  proved require @are_joined() and has_bit(@outside, place) and values[place].abs() > 0.0
  claim @span(result, place, values)

  further = masks.first_set_bit(~(@goes_on >> (place + 2)) & every_zone)
  proof stretch_ends(self, place, further)

  // A fixed number of steps is quicker than a loop whose end can't be predicted.
  var amount = 0.0
  for step in 0..longest_phase {
    invariant amount >= 0.0
    invariant every k in 0..min(step, further / 2 + 1) {
      not (values[place + 2 * k].abs() > amount)
    }

    invariant if step == 0 {
      amount == 0.0
    } else {
      any k in 0..further / 2 + 1 { values[place + 2 * k].abs() == amount }
    }

    size = values[place + min(2 * step, further)].abs()
    amount = if size > amount { size } else { amount }
  }

  fault = faults[place % 2][Int((@high >> place) & 1)]
  Departure {
    difference: :during(phases[place / 2], fault),
    from: place / 2 * zone_percent,
    to: ((place + further) / 2 + 1) * zone_percent,
    amount,
  }
}

// The faults of force and of drift, for a negative value and for a positive one.
const faults: [[Fault; 2]; 2] = [[:force_low, :force_high], [:early, :late]]

// Each zone's phase, and the most zones that a phase has.
const phases = List.filled_by(zone_count, zone => phase_at(zone * zone_percent))
const longest_phase = Phase.all.map(phase => (phase.to - phase.from) / zone_percent).max() else 0

// Masks of the first place of each zone, and of both places of each phase's first zone.
const every_zone: u64 = 0x5555_5555_5555_5555
const phase_starts = u64(Phase.all.sum(phase => 3 << (2 * phase.from / zone_percent)))

fn phase_at(percent: Int) -> Phase {
  require 0 <= percent < 100
  claim result.from <= percent < result.to

  Phase.all.first_where(phase => percent < phase.to) else never
}
