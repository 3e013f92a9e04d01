// Aligns each rowing stroke's force curve with the rower's best one, and shows where in the drive
// they differ.
//
// A curve is the force during one drive, from the catch to the finish, as evenly spaced samples. It
// can have idle samples around the drive too, if the options say to leave those out.

pub module

must only panic explicitly

import ./drive/comparison
import ./drive/departures
import ./drive/idle
import ./drive/percent
import ./drive/session
import ./drive/technique
import ./drive/zones
import ./dtw/alignment { covers }
import ./dtw/curve
import ./dtw/warp { Warp }
import ./dtw/warping

pub type Percent = percent.Percent

pub const max_samples = alignment.max_samples

// Start with `best = Best(samples)`, and then call `best.compare(stroke)`.
pub type Best = comparison.Best
pub type Options = comparison.Options
pub type Comparison = comparison.Comparison
pub type Zone = zones.Zone
pub type Departure = departures.Departure
pub type Difference = departures.Difference
pub type Phase = departures.Phase
pub type Fault = departures.Fault
pub type Tolerances = departures.Tolerances
pub type Tolerance = departures.Tolerance

// `Options { technique: Technique {} }` judges each stroke's shape apart from its effort.
pub type Technique = technique.Technique
pub type LightLimit = technique.LightLimit
pub type HardLimit = technique.HardLimit
pub type Effort = technique.Effort
pub type Pressure = technique.Pressure

// `Options { idle_percent: 2 }` leaves out what was recorded before the catch and after the finish.
pub type IdlePercent = idle.IdlePercent

// `Session(best)` compares strokes in the same way with `add`, and `recurring` says what recurs.
pub type Session = session.Session
pub type Habit = session.Habit

pub type Alignment = alignment.Alignment
pub type Pair = alignment.Pair
pub type CurveError = curve.CurveError

// Returns the cheapest alignment of two curves, just as they're given. A pair of samples costs
// their absolute difference, and a step on which only one curve advances costs warp_penalty more.
// Working back from the finish, a tie goes to the step that advances both curves, and then to the
// one that advances `best`.
pub fn align(best: [i16], stroke: [i16], warp_penalty: u16 = 0) -> Alignment fails CurveError {
  claim never panics
  claim terminates
  claim succeeds == (1 <= best.size <= 16_384 and 1 <= stroke.size <= 16_384)
  claim if succeeds { covers(result.path, best.size, stroke.size) }
  claim if succeeds { Warp { best, stroke, penalty: warp_penalty }.gives(result) }

  curve.check_size(best)
  curve.check_size(stroke)
  warping.align(best, stroke, warp_penalty)
}
