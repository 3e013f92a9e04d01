// Tells how hard a stroke was rowed, so that its shape can be judged apart from that.
import ./zones { Zone, zone_count }

pub type Pressure = light | steady | hard

pub type LightLimit = Int where 1 <= it <= 100
pub type HardLimit = Int where 1 <= it <= 1000

// The limits between pressures, in whole percents of effort. If they overlap, light comes first.
pub data Technique { light_below: LightLimit = 40, hard_from: HardLimit = 85 }

// How hard a stroke was rowed. The best stroke's `percent` is 100.
pub data Effort { percent: F64, pressure: Pressure }

pub fn Technique.effort(self, levels: [F64; zone_count], measured: [Zone; zone_count]) -> Effort {
  claim result.percent >= 0.0 and @is_pressure_of(result)
  claim if every zone in measured { zone.force == 0.0 } { result.percent == 100.0 }

  // So a stroke that's judged is never scaled by more than 200.
  claim result.pressure is :light or result.percent >= 0.5

  percent = effort_percent(levels, measured)
  Effort { percent, pressure: @pressure(percent) }
}

// `levels` are the best's mean forces over the same pairs as the zones, and in the same unit. Over
// any others, a path that lingers on a slope would pass for force.
pub fn effort_percent(levels: [F64; zone_count], measured: [Zone; zone_count]) -> F64 {
  in_percent(median(ratios(levels, measured)) else 1.0)
}

pub spec fn Technique.is_pressure_of(self, effort: Effort) -> Bool {
  whole = effort.percent.round()
  (effort.pressure is :light) == (whole < F64(@light_below))
    and (effort.pressure is :hard) == (whole >= F64(@light_below) and whole >= F64(@hard_from))
}

fn Technique.pressure(self, effort: F64) -> Pressure {
  whole = effort.round()
  if whole < F64(@light_below) {
    :light
  } else if whole >= F64(@hard_from) {
    :hard
  } else {
    :steady
  }
}

// The stroke's level over the best's, in the zones where the best really pulls.
fn ratios(levels: [F64; zone_count], measured: [Zone; zone_count]) -> List<F64> {
  claim if every zone in measured { zone.force == 0.0 } {
    every ratio in result { ratio == 1.0 }
  }

  var highest = 0.0
  for level in levels {
    highest = if level > highest { level } else { highest }
  }

  var found = List<F64>()
  found.reserve_exact(zone_count)
  for at, level in levels {
    if level > 0.0 and 4.0 * level >= highest { found.push(1.0 + measured[at].force / level) }
  }

  found
}

fn median(take values: List<F64>) -> F64? {
  claim (result is none) == (old values).is_empty()
  claim if result is some(middle) and every value in old values { value == 1.0 } { middle == 1.0 }

  if values.is_empty() { return none }
  values.sort()
  (values[(values.size - 1) / 2] + values[values.size / 2]) / 2.0
}

// This keeps nine places. The bits after those are only rounding error, and would leave it to
// chance which side of a limit an effort such as 39.5 falls on.
fn in_percent(ratio: F64) -> F64 {
  if ratio > 0.0 { (ratio * 1e11).round() / 1e9 } else { 0.0 }
}
