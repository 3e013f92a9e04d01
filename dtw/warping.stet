// Dynamic time warping: fills the table, and then follows the cheapest path back through it.
import ./alignment { Alignment, Pair, max_samples }
import ./band { Band, Notch, Penalty, margin }
import ./diagonals
import ./runs
import ./warp { Warp }

pub fn align(best: [i16], stroke: [i16], warp_penalty: u16) -> Alignment {
  require 1 <= best.size <= max_samples, 1 <= stroke.size <= max_samples
  spec model = Warp { best, stroke, penalty: warp_penalty }
  claim model.gives(result)

  filled = diagonals.fill(best, stroke, warp_penalty)
  var path = List<Pair>(), i = best.size - 1, j = stroke.size - 1
  path.reserve(best.size + stroke.size - 1)
  spec whole = model.path(u16(i), u16(j))
  while i > 0 or j > 0 {
    invariant model.path(u16(i), u16(j)) + path.reversed() == whole
    decreases i + j

    proof unfold model.path(u16(i), u16(j))
    path.push(Pair { best: i, stroke: j })
    step = filled.step_into(i, j)
    if step is not :stroke { i -= 1 }
    if step is not :best { j -= 1 }
  }

  path.push(Pair { best: 0, stroke: 0 })
  path.reverse()
  Alignment { cost: filled.cost, path }
}

// Gives the same alignment for two curves of one size that are laid out for band.stet. It returns
// the cost, and leaves the path in the band. The whole table is only filled if neither width is
// enough.
pub fn align_notches(
  best: [Notch],
  stroke: [Notch],
  size: Size,
  warp_penalty: Penalty,
  edit middle: Band,
) -> Int {
  require 1 <= size <= max_samples, best.size >= size + 2 * margin, stroke.size >= size + 2 * margin
  spec model = band.inner_warp(best, stroke, size, warp_penalty)
  claim result == model.cost(size - 1, size - 1) and middle.path.is_cheapest(model)
  claim middle.path.spans(size)

  proof runs.runs_are_the_cheapest_path(model, size - 1, size - 1)

  // With free warping, nothing keeps a path in a band.
  if warp_penalty > 0 {
    if middle.align<band.narrow>(best, stroke, size, warp_penalty) is some(cost) { return cost }
    if middle.align<band.wide>(best, stroke, size, warp_penalty) is some(cost) { return cost }
  }

  (path, cost) =
    runs.cheapest(best[margin..margin + size], stroke[margin..margin + size], warp_penalty)
  middle.path = path
  cost
}
