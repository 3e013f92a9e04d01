// Dynamic time warping: fills the table, and then follows the cheapest path back through it.
import ./alignment { Alignment, Pair, covers, is_step, max_samples }
import ./band { Band, Level, Penalty, margin }
import ./diagonals { Step }
import ./runs

pub fn align(best: [i16], stroke: [i16], warp_penalty: u16) -> Alignment {
  require 1 <= best.size <= max_samples, 1 <= stroke.size <= max_samples
  claim covers(result.path, best.size, stroke.size)

  filled = diagonals.fill(best, stroke, warp_penalty)
  var path = List<Pair>(), i = best.size - 1, j = stroke.size - 1
  path.reserve(best.size + stroke.size - 1)
  path.push(Pair { best: i, stroke: j })
  while i > 0 or j > 0 {
    invariant path[path.size - 1].best == i and path[path.size - 1].stroke == j
    invariant every at in 1..path.size { is_step(path[at], path[at - 1]) }
    decreases i + j

    // On an edge of the table there's only one way back.
    step: Step = if i == 0 { :stroke } else if j == 0 { :best } else { filled.step_into(i, j) }
    if step is not :stroke { i -= 1 }
    if step is not :best { j -= 1 }
    path.push(Pair { best: i, stroke: j })
  }

  path.reverse()
  Alignment { cost: filled.cost, path }
}

// Gives the same alignment for two curves of one size that are laid out for band.stet. It returns
// the cost, and leaves the path in the band. The whole table is only filled if neither width is
// enough.
pub fn align_levels(
  best: [Level],
  stroke: [Level],
  size: Size,
  warp_penalty: Penalty,
  edit middle: Band,
) -> Int {
  require 1 <= size <= max_samples, best.size >= size + 2 * margin, stroke.size >= size + 2 * margin

  // With free warping, nothing keeps a path in a band.
  if warp_penalty > 0 {
    if middle.align<band.narrow>(best, stroke, size, warp_penalty) is some(cost) { return cost }
    if middle.align<band.wide>(best, stroke, size, warp_penalty) is some(cost) { return cost }
  }

  whole = align(best[margin..margin + size], stroke[margin..margin + size], warp_penalty)
  middle.path = runs.Path.of(whole.path)
  whole.cost
}
