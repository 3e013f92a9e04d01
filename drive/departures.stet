// Decides which differences are worth telling the rower about, and names them in a rower's words.
import masks
import ./zones { Zone, zone_count }

const zone_percent = 100 / zone_count

// The parts of the drive. `from` and `to` are in percent of the best stroke's drive.
pub table Phase | from: Int | to: Int | title: Str {
  catch         | 0         | 15      | "catch"
  legs          | 15        | 50      | "leg drive"
  body          | 50        | 75      | "body swing"
  finish        | 75        | 100     | "finish"
}

pub table Fault | title: Str {
  force_high    | "force high"
  force_low     | "force low"
  early         | "early"
  late          | "late"
}

pub type Difference = during(Phase, Fault) | slower | quicker

pub Difference is Shown {
  fn text(self) -> Text {
    match self {
      :during(phase, fault) => "{fault.title} in the {phase.title}"
      :slower => "slower drive"
      :quicker => "quicker drive"
    }
  }
}

// A stretch of the drive that's outside a tolerance. `from` and `to` are in percent of the best
// stroke's drive, and `amount` is the largest difference there, in the tolerance's unit.
pub data Departure { difference: Difference, from: Int, to: Int, amount: F64 }

pub type Tolerance = F64 where it >= 0.0

// A difference has to be greater than these to be a departure.
pub data Tolerances {
  force: Tolerance = 5.0,  // In percent of the best stroke's peak.
  drift: Tolerance = 3.0,  // In percent of the drive.
  time: Tolerance = 5.0,   // In percent of the best stroke's duration.
}

// Returns the departures in the order that they begin.
pub simd fn find(
  measured: [Zone; zone_count],
  extra_time: F64,
  tolerances: Tolerances,
) -> List<Departure> {
  tested claim result.is_empty()
    == not (extra_time.abs() > tolerances.time or any zone in measured {
      zone.force.abs() > tolerances.force or zone.drift.abs() > tolerances.drift
    })

  // Each zone has two places: its force's, and then its drift's.
  var values = [0.0; 64], limits = [0.0; 64]
  for at in 0..zone_count {
    (values[2 * at], values[2 * at + 1]) = (measured[at].force, measured[at].drift)
  }

  for k in 0..64 {
    limits[k] = if k % 2 == 0 { tolerances.force } else { tolerances.drift }
  }

  outside = masks.bitmask_x64(k => values[k].abs() > limits[k])
  high = masks.bitmask_x64(k => values[k] > 0.0)

  // A departure goes on from the zone before if that has the same fault and the same phase.
  goes_on = outside & (outside <<% 2) & ~(high ^ (high <<% 2)) & ~phase_starts
  var starts = outside & ~goes_on

  var found = List<Departure>()
  is_off_time = extra_time.abs() > tolerances.time
  found.reserve_exact(Int(is_off_time) + starts.count_ones())
  if is_off_time {
    difference: Difference = if extra_time > 0.0 { :slower } else { :quicker }
    found.push(Departure { difference, from: 0, to: 100, amount: extra_time.abs() })
  }

  while starts != 0 {
    place = masks.first_set_bit(starts)
    starts = masks.clear_first_set_bit(starts)
    further = masks.first_set_bit(~(goes_on >> (place + 2)) & every_zone)

    // A fixed number of steps is quicker than a loop whose end can't be predicted.
    var amount = 0.0
    for step in 0..longest_phase {
      size = values[place + min(2 * step, further)].abs()
      amount = if size > amount { size } else { amount }
    }

    fault = faults[place % 2][Int((high >> place) & 1)]
    found.push(Departure {
      difference: :during(phases[place / 2], fault),
      from: place / 2 * zone_percent,
      to: ((place + further) / 2 + 1) * zone_percent,
      amount,
    })
  }

  found
}

// The faults of force and of drift, for a negative value and for a positive one.
const faults: [[Fault; 2]; 2] = [[:force_low, :force_high], [:early, :late]]

// Each zone's phase, and the most zones that a phase has.
const phases = List.filled_by(zone_count, zone => phase_at(zone * zone_percent))
const longest_phase = Phase.all.map(phase => (phase.to - phase.from) / zone_percent).max() else 0

// Masks of the first place of each zone, and of both places of each phase's first zone.
const every_zone: u64 = 0x5555_5555_5555_5555
const phase_starts = u64(Phase.all.sum(phase => 3 << (2 * phase.from / zone_percent)))

fn phase_at(percent: Int) -> Phase {
  require 0 <= percent < 100
  claim result.from <= percent < result.to

  Phase.all.first_where(phase => percent < phase.to) else panic("the last phase ends at 100")
}
