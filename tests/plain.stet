// Dynamic time warping as a textbook has it, row by row. It's what the vector code is checked and
// timed against, so it must share no code with that.
import ../dtw/alignment { Alignment, Pair }

pub fn align(best: [i16], stroke: [i16], warp_penalty: u16) -> Alignment {
  require not best.is_empty(), not stroke.is_empty()

  var costs = List.filled(best.size, List.filled(stroke.size, 0))
  for i in 0..best.size {
    for j in 0..stroke.size {
      (_, before) = cheapest_way_in(costs, i, j, warp_penalty)
      costs[i][j] = before + (Int(best[i]) - stroke[j]).abs()
    }
  }

  var path = List<Pair>(), next: Pair? = Pair { best: best.size - 1, stroke: stroke.size - 1 }
  while next is some(pair) {
    path.push(pair)
    next = cheapest_way_in(costs, pair.best, pair.stroke, warp_penalty).0
  }

  Alignment { cost: costs[best.size - 1][stroke.size - 1], path: path.reversed() }
}

// Returns the cell that comes before this one, and the cost of arriving from it. A tie goes to the
// step that advances both curves, and then to the one that advances the best stroke.
inline fn cheapest_way_in(costs: [List<Int>], i: Int, j: Int, warp_penalty: u16) -> (Pair?, Int) {
  if i == 0 and j == 0 { return (none, 0) }

  var from = Pair { best: i, stroke: j }, least = Int.max_value()
  if i > 0 and j > 0 {
    (from, least) = (Pair { best: i - 1, stroke: j - 1 }, costs[i - 1][j - 1])
  }

  if i > 0 and costs[i - 1][j] + warp_penalty < least {
    (from, least) = (Pair { best: i - 1, stroke: j }, costs[i - 1][j] + warp_penalty)
  }

  if j > 0 and costs[i][j - 1] + warp_penalty < least {
    (from, least) = (Pair { best: i, stroke: j - 1 }, costs[i][j - 1] + warp_penalty)
  }

  (from, least)
}
