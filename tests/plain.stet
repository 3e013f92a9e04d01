// Dynamic time warping as a textbook has it, row by row. It's what the vector code is checked and
// timed against, so it must share no code with that.
import ../dtw/alignment { Alignment, Pair, max_samples }
import ../dtw/warp { Warp }

pub fn align(best: [i16], stroke: [i16], warp_penalty: u16) -> Alignment {
  require 1 <= best.size <= max_samples, 1 <= stroke.size <= max_samples
  spec model = Warp { best, stroke, penalty: warp_penalty }
  claim model.gives(result)

  var costs = List.filled(best.size, List.filled(stroke.size, 0))
  for i in 0..best.size {
    invariant is_filled(costs, model, i, 0)

    for j in 0..stroke.size {
      invariant is_filled(costs, model, i, j)

      (_, before) = cheapest_way_in(costs, i, j, warp_penalty)
      proof unfold model.cost(i, j)
      costs[i][j] = before + (Int(best[i]) - stroke[j]).abs()
    }
  }

  var path = List<Pair>(), next: Pair? = Pair { best: best.size - 1, stroke: stroke.size - 1 }
  while next is some(pair) {
    invariant if next is some(cell) { model.has(cell.best, cell.stroke) }
    invariant path_to(model, next) + path.reversed()
      == model.path(u16(best.size - 1), u16(stroke.size - 1))

    spec done = path
    path.push(pair)
    next = cheapest_way_in(costs, pair.best, pair.stroke, warp_penalty).0
    prove path_to(model, pair) == path_to(model, next) + [pair] by {
      unfold model.path(u16(pair.best), u16(pair.stroke))
    }

    prove path.reversed() == [pair] + done.reversed()
  }

  Alignment { cost: costs[best.size - 1][stroke.size - 1], path: path.reversed() }
}

// The rows before this one are done, and so are its cells before the column.
spec fn is_filled(costs: [List<Int>], model: Warp, row: Int, column: Int) -> Bool {
  costs.size == model.best.size
    and (every i in 0..costs.size { costs[i].size == model.stroke.size })
    and every i in 0..costs.size, j in 0..model.stroke.size {
      if i < row or (i == row and j < column) { costs[i][j] == model.cost(i, j) }
    }
}

spec fn path_to(model: Warp, end: Pair?) -> [Pair] {
  cell = end else return []
  if 0 <= cell.best < max_samples and 0 <= cell.stroke < max_samples {
    model.path(u16(cell.best), u16(cell.stroke))
  } else {
    []
  }
}

// Returns the cell that comes before this one, and the cost of arriving from it. A tie goes to the
// step that advances both curves, and then to the one that advances the best stroke.
inline fn cheapest_way_in(costs: [List<Int>], i: Int, j: Int, warp_penalty: u16) -> (Pair?, Int) {
  if i == 0 and j == 0 { return (none, 0) }

  var from = Pair { best: i, stroke: j }, least = Int.max_value()
  if i > 0 and j > 0 {
    (from, least) = (Pair { best: i - 1, stroke: j - 1 }, costs[i - 1][j - 1])
  }

  if i > 0 and costs[i - 1][j] + warp_penalty < least {
    (from, least) = (Pair { best: i - 1, stroke: j }, costs[i - 1][j] + warp_penalty)
  }

  if j > 0 and costs[i][j - 1] + warp_penalty < least {
    (from, least) = (Pair { best: i, stroke: j - 1 }, costs[i][j - 1] + warp_penalty)
  }

  (from, least)
}
