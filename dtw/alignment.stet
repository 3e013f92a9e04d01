// What it means to align two force curves.

// A cell adds at most 131,070 to a cost, and a path has fewer than 2 * max_samples cells, so with
// this limit every cost fits a 32-bit vector lane.
pub const max_samples = 16_384

pub type SampleCount = Int where 1 <= it <= max_samples

// Matches a sample of the best stroke with a sample of another, by their indexes.
pub data Pair { best: Int, stroke: Int }

// The cost adds up each pair's absolute difference in force, and the warp penalty for each step of
// the path on which only one curve advances.
pub data Alignment { cost: Int, path: List<Pair> }

// A path goes from both first samples to both last ones.
pub spec fn covers(path: [Pair], best_size: Int, stroke_size: Int) -> Bool {
  path.size > 0
    and path[0].best == 0
    and path[0].stroke == 0
    and path[path.size - 1].best == best_size - 1
    and path[path.size - 1].stroke == stroke_size - 1
    and every at in 1..path.size { is_step(path[at - 1], path[at]) }
}

// A step advances one curve or both by one sample.
pub spec fn is_step(from: Pair, to: Pair) -> Bool {
  0 <= to.best - from.best <= 1 and 0 <= to.stroke - from.stroke <= 1 and from != to
}
