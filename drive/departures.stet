// Decides which differences are worth telling the rower about, and names them in a rower's words.
import ./zones { Zone, zone_count }

const zone_percent = 100 / zone_count

// The parts of the drive. `from` and `to` are in percent of the best stroke's drive.
pub table Phase | from: Int | to: Int | title: Str {
  catch         | 0         | 15      | "catch"
  legs          | 15        | 50      | "leg drive"
  body          | 50        | 75      | "body swing"
  finish        | 75        | 100     | "finish"
}

pub table Fault | title: Str {
  force_high    | "force high"
  force_low     | "force low"
  early         | "early"
  late          | "late"
}

pub type Difference = during(Phase, Fault) | slower | quicker

pub Difference is Shown {
  fn text(self) -> Text {
    match self {
      :during(phase, fault) => "{fault.title} in the {phase.title}"
      :slower => "slower drive"
      :quicker => "quicker drive"
    }
  }
}

// A stretch of the drive that's outside a tolerance. `from` and `to` are in percent of the best
// stroke's drive, and `amount` is the largest difference there, in the tolerance's unit.
pub data Departure { difference: Difference, from: Int, to: Int, amount: F64 }

pub type Tolerance = F64 where it >= 0.0

// A difference has to be greater than these to be a departure.
pub data Tolerances {
  force: Tolerance = 5.0,  // In percent of the best stroke's peak.
  drift: Tolerance = 3.0,  // In percent of the drive.
  time: Tolerance = 5.0,   // In percent of the best stroke's duration.
}

// Returns the departures in the order that they begin.
pub fn find(
  measured: [Zone; zone_count],
  extra_time: F64,
  tolerances: Tolerances,
) -> List<Departure> {
  claim result.is_empty()
    == not (extra_time.abs() > tolerances.time or any zone in measured {
      zone.force.abs() > tolerances.force or zone.drift.abs() > tolerances.drift
    })

  var found = List<Departure>()
  if extra_time.abs() > tolerances.time {
    difference: Difference = if extra_time > 0.0 { :slower } else { :quicker }
    found.push(Departure { difference, from: 0, to: 100, amount: extra_time.abs() })
  }

  for at, zone in measured {
    if zone.force.abs() > tolerances.force {
      add_zone(
        edit found,
        at,
        if zone.force > 0.0 { :force_high } else { :force_low },
        zone.force.abs(),
      )
    }

    if zone.drift.abs() > tolerances.drift {
      add_zone(edit found, at, if zone.drift > 0.0 { :late } else { :early }, zone.drift.abs())
    }
  }

  found
}

// Extends the departure that ends where this zone begins, or else starts one.
fn add_zone(edit found: List<Departure>, zone: Int, fault: Fault, amount: F64) {
  claim not found.is_empty()

  (from, to) = (zone * zone_percent, (zone + 1) * zone_percent)
  difference = Difference.during(phase_at(from), fault)
  if edit found.last_where(other => other.difference == difference and other.to == from)
      is some(open) {
    open.to = to
    open.amount = max(open.amount, amount)
  } else {
    found.push(Departure { difference, from, to, amount })
  }
}

fn phase_at(percent: Int) -> Phase {
  require 0 <= percent < 100
  claim result.from <= percent < result.to

  Phase.all.first_where(phase => percent < phase.to) else panic("the last phase ends at 100")
}
