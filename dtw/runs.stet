// A path as a list of runs, which is far shorter than its list of pairs, and suits vector code.
import ./alignment { Pair, max_samples }

// Longer stretches are split, so that a fixed number of vectors covers any run. Code that works on
// a run does this many pairs whatever its size, and the next run overwrites those that were spare.
pub const longest_run = 16

pub type Point = Int where 0 <= it < max_samples
pub type RunSize = Int where 1 <= it <= longest_run

// The pairs from (best, stroke) onward, with both curves advancing at each step.
pub data Run { best: Point, stroke: Point, size: RunSize }

// The path that pairs each point with the same point of the other curve.
pub fn unwarped(points: Size) -> List<Run> {
  List.filled_by(points.ceil_div(longest_run), number => {
    from = number * longest_run
    Run { best: from, stroke: from, size: min(longest_run, points - from) }
  })
}

pub fn of_pairs(path: [Pair]) -> List<Run> {
  var found = List<Run>()
  for pair in path {
    if edit found.last() is some(run)
        and run.size < longest_run
        and pair == Pair { best: run.best + run.size, stroke: run.stroke + run.size } {
      run.size += 1
    } else {
      found.push(Run { best: pair.best, stroke: pair.stroke, size: 1 })
    }
  }

  found
}

pub fn pair_count(path: [Run]) -> Int { path.sum(run => run.size) }
