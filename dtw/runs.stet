// A path as a list of runs, which is far shorter than its list of pairs, and suits vector code.
import ./alignment { Pair, max_samples }

// Longer stretches are split, so that a fixed number of vectors covers any run. Code that works on
// a run does this many pairs whatever its size, and the next run overwrites those that were spare.
pub const longest_run = 32

pub type Point = Int where 0 <= it < max_samples
pub type RunSize = Int where 1 <= it <= longest_run

// The pairs from (best, stroke) onward, with both curves advancing at each step.
pub data Run { best: Point, stroke: Point, size: RunSize }

// The runs are in the order that they're traced, from the finish back to the start.
pub data Path { runs: List<Run> = [], pairs: Size = 0 }

pub fn Path.of(pairs: [Pair]) -> Path {
  var runs = List<Run>()
  for pair in reverse pairs {
    if edit runs.last() is some(run)
        and run.size < longest_run
        and pair == Pair { best: run.best - 1, stroke: run.stroke - 1 } {
      run = Run { best: pair.best, stroke: pair.stroke, size: run.size + 1 }
    } else {
      runs.push(Run { best: pair.best, stroke: pair.stroke, size: 1 })
    }
  }

  Path { runs, pairs: pairs.size }
}
