// A path as a list of runs, which is far shorter than its list of pairs, and suits vector code.
import ./alignment { Pair, covers, max_samples }
import ./diagonals
import ./warp { Warp, before }

// Longer stretches are split, so that a fixed number of vectors covers any run. Code that works on
// a run does this many pairs whatever its size, and the next run overwrites those that were spare.
pub const longest_run = 32

pub type Point = Int where 0 <= it < max_samples
pub type RunSize = Int where 1 <= it <= longest_run

// The pairs from (best, stroke) onward, with both curves advancing at each step.
pub data Run { best: Point, stroke: Point, size: RunSize }

// The runs are in the order that they're traced, from the finish back to the start.
pub data Path { runs: List<Run> = [], pairs: Size = 0 }

// The pairs that some runs stand for, from the start onward.
pub spec fn pairs_in(runs: [Run]) -> [Pair] {
  opaque

  claim result.size == runs.sum(run => run.size)

  run = runs.first() else return []
  pairs_in(runs[1..]) + run.pairs()
}

pub spec fn Run.pairs(self) -> [Pair] {
  claim result.size == @size
  claim every k in 0..@size { result[k] == Pair { best: @best + k, stroke: @stroke + k } }

  range_list(0, @size).map(k => Pair { best: @best + k, stroke: @stroke + k })
}

// The path covers two curves of this size.
pub spec fn Path.spans(self, size: Int) -> Bool {
  covers(pairs_in(@runs), size, size)
    and @pairs == pairs_in(@runs).size
    and @pairs < 2 * size
    and every run in @runs {
      run.best + run.size <= size and run.stroke + run.size <= size
    }
}

// How many steps back from a cell advance both curves, up to a limit.
pub spec fn straight_steps(model: Warp, i: Int, j: Int, limit: Int) -> Int {
  opaque

  decreases max(limit, 0)
  claim 0 <= result <= max(0, min(limit, min(i, j)))

  if limit <= 0 or model.step(i, j) is not :both { return 0 }
  1 + straight_steps(model, i - 1, j - 1, limit - 1)
}

// The cheapest path to a cell, with each run as long as it can be. A path only has one such form,
// so it can't matter which code found it.
pub spec fn cheapest_runs(model: Warp, i: Point, j: Point) -> [Run] {
  opaque

  decreases i + j
  claim every run in result {
    run.best + run.size <= i + 1 and run.stroke + run.size <= j + 1
  }

  steps = straight_steps(model, i, j, longest_run - 1)
  run = Run { best: i - steps, stroke: j - steps, size: steps + 1 }
  if run.best == 0 and run.stroke == 0 { return [run] }
  (from_i, from_j) = before(model.step(run.best, run.stroke), run.best, run.stroke)
  [run] + cheapest_runs(model, from_i, from_j)
}

pub spec fn Path.is_cheapest(self, model: Warp) -> Bool {
  1 <= model.best.size <= max_samples
    and 1 <= model.stroke.size <= max_samples
    and @runs == cheapest_runs(model, model.best.size - 1, model.stroke.size - 1)
    and @pairs == @runs.sum(run => run.size)
}

pub proof fn runs_are_the_cheapest_path(model: Warp, i: Point, j: Point) {
  decreases i + j
  claim pairs_in(cheapest_runs(model, i, j)) == model.path(u16(i), u16(j))
  claim cheapest_runs(model, i, j).sum(run => run.size) <= i + j + 1

  runs = cheapest_runs(model, i, j)
  steps = straight_steps(model, i, j, longest_run - 1)
  run = runs[0]
  start = model.path(u16(run.best), u16(run.stroke))
  straight_path(model, i, j, longest_run - 1)
  if run.best > 0 or run.stroke > 0 {
    (from_i, from_j) = before(model.step(run.best, run.stroke), run.best, run.stroke)
    runs_are_the_cheapest_path(model, from_i, from_j)
  }
}

proof fn straight_path(model: Warp, i: Point, j: Point, limit: Int) {
  spec steps = straight_steps(model, i, j, limit)
  spec start = model.path(u16(i - steps), u16(j - steps))
  spec path = model.path(u16(i), u16(j))

  decreases i

  claim path.size == start.size + steps and path[..start.size] == start
  claim every at in start.size..path.size {
    path[at] == Pair { best: i + 1 + at - path.size, stroke: j + 1 + at - path.size }
  }

  if steps > 0 { straight_path(model, i - 1, j - 1, limit - 1) }
}

// Fills the whole table, and returns the cheapest path and its cost.
pub fn cheapest(best: [i16], stroke: [i16], warp_penalty: u16) -> (Path, Int) {
  require 1 <= best.size <= max_samples, 1 <= stroke.size <= max_samples
  spec model = Warp { best, stroke, penalty: warp_penalty }
  claim result.0.is_cheapest(model) and result.1 == model.cost(best.size - 1, stroke.size - 1)

  filled = diagonals.fill(best, stroke, warp_penalty)
  var path = Path {}, i: Point = best.size - 1, j: Point = stroke.size - 1
  spec whole = cheapest_runs(model, i, j)
  loop {
    invariant path.pairs == path.runs.sum(run => run.size)
    invariant path.runs + cheapest_runs(model, i, j) == whole
    decreases i + j

    spec end = (i, j)
    spec steps = straight_steps(model, i, j, longest_run - 1)
    var size: RunSize = 1, step = filled.step_into(i, j)
    while step is :both and size < longest_run {
      invariant i + size - 1 == end.0 and j + size - 1 == end.1 and step == model.step(i, j)
      invariant steps == size - 1 + straight_steps(model, i, j, longest_run - size)

      (i, j, size) = (i - 1, j - 1, size + 1)
      step = filled.step_into(i, j)
    }

    proof unfold straight_steps(model, i, j, longest_run - size)
    proof unfold cheapest_runs(model, end.0, end.1)
    path.runs.push(Run { best: i, stroke: j, size })
    path.pairs += size
    if i == 0 and j == 0 { return (path, filled.cost) }
    if step is not :stroke { i -= 1 }
    if step is not :best { j -= 1 }
  }
}
