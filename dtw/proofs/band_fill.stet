// What `fill` leaves behind: each cell's choice is its cheapest way in by the band's own costs, and
// its cost is no more than that way gives.
part of band

// The band's costs with their bases added back, starting two diagonals before the first cell's.
spec data Filled { diagonals: List<List<Int>> }

spec fn plus(costs: [u16], base: Int) -> List<Int> {
  claim result.size == costs.size
  claim every k in 0..costs.size { result[k] == base + costs[k] }

  costs.map(cost => base + cost)
}

spec fn is_warped(costs: [u16], warped: [u16], penalty: Int) -> Bool {
  costs.size == warped.size and every k in 0..costs.size { warped[k] == costs[k] + penalty }
}

spec fn is_laid_out(
  model: Warp,
  backward: [Notch],
  forward: [Notch],
  size: Int,
  lanes: Int,
) -> Bool {
  model.best.size == size
    and model.stroke.size == size
    and 0 <= lanes
    and backward.size >= size + lanes
    and forward.size >= size + lanes
    and (every i in 0..size { backward[lanes / 2 + size - 1 - i] == model.best[i] })
    and (every j in 0..size { forward[lanes / 2 + j] == model.stroke[j] })
}

spec fn Picks.step(self, lane: Int) -> Step {
  word = if lane < 32 { 0 } else { 1 }
  if has_bit(@both[word], lane % 32) { return :both }
  if has_bit(@best[word], lane % 32) { :best } else { :stroke }
}

// The lanes of the diagonal before that a step of the best stroke, and of the other, come from.
spec fn neighbors(is_even: Bool, lane: Int, lanes: Int) -> (Int, Int) {
  if is_even {
    (lane, if lane == 0 { lanes - 1 } else { lane - 1 })
  } else {
    (if lane == lanes - 1 { 0 } else { lane + 1 }, lane)
  }
}

// A cell takes the first of its cheapest ways in, and its cost is at most what that gives.
spec fn is_cell(
  by_both: Int,
  by_best: Int,
  by_stroke: Int,
  gap: Int,
  cost: Int,
  step: Step,
) -> Bool {
  cost <= min(by_both, min(by_best, by_stroke)) + gap
    and step
      == if by_both <= min(by_best, by_stroke) {
        Step.both
      } else if by_best <= by_stroke {
        Step.best
      } else {
        Step.stroke
      }
}

// What Diagonal.advance does.
spec fn is_advanced(
  older: [u16],
  between: [u16],
  costs: [u16],
  is_even: Bool,
  best: [Notch],
  stroke: [Notch],
  penalty: Int,
  picks: Picks,
) -> Bool {
  lanes = costs.size
  older.size == lanes
    and between.size == lanes
    and best.size == lanes
    and stroke.size == lanes
    and every k in 0..lanes {
      is_cell(
        older[k],
        between[neighbors(is_even, k, lanes).0] + penalty,
        between[neighbors(is_even, k, lanes).1] + penalty,
        (best[k] - stroke[k]).abs(),
        costs[k],
        picks.step(k),
      )
    }
}

// The cell that's in a lane of a diagonal.
spec fn cell_in(diagonal: Int, lane: Int, lanes: Int) -> (Int, Int) {
  i = diagonal / 2 + lanes / 2 - lane
  (i, diagonal - i)
}

// The same in the model's terms, which leave out the lanes that are outside the table.
spec fn follows(
  model: Warp,
  diagonal: Int,
  older: [Int],
  between: [Int],
  costs: [Int],
  picks: Picks,
) -> Bool {
  opaque

  lanes = costs.size
  older.size == lanes and between.size == lanes and every k in 0..lanes {
    (i, j) = cell_in(diagonal, k, lanes)
    (by_best, by_stroke) = neighbors(diagonal % 2 == 0, k, lanes)
    if model.has(i, j) {
      is_cell(
        older[k],
        between[by_best] + model.penalty,
        between[by_stroke] + model.penalty,
        model.gap(i, j),
        costs[k],
        picks.step(k),
      )
    }
  }
}

proof fn diagonal_follows(
  model: Warp,
  diagonal: Int,
  older: [Int],
  between: [Int],
  low_older: [u16],
  low_between: [u16],
  costs: [u16],
  base: Int,
  best: [Notch],
  stroke: [Notch],
  picks: Picks,
) {
  require is_advanced(
    low_older,
    low_between,
    costs,
    diagonal % 2 == 0,
    best,
    stroke,
    model.penalty,
    picks,
  )
  require is_above(older, low_older, base), is_above(between, low_between, base)
  require every k in 0..costs.size {
    (i, j) = cell_in(diagonal, k, costs.size)
    if model.has(i, j) { best[k] == model.best[i] and stroke[k] == model.stroke[j] }
  }

  claim follows(model, diagonal, older, between, plus(costs, base), picks)
}

spec fn is_above(whole: [Int], costs: [u16], base: Int) -> Bool {
  whole.size == costs.size and every k in 0..costs.size { whole[k] == base + costs[k] }
}

spec fn Filled.ends_with(self, rows: Int, even: [u16], odd: [u16], base: Int) -> Bool {
  rows >= 0
    and @diagonals.size == 2 * rows + 2
    and is_above(@diagonals[2 * rows], even, base)
    and is_above(@diagonals[2 * rows + 1], odd, base)
}

spec fn Signposts.picks(self, diagonal: Int) -> Picks {
  (row, column) = (diagonal / 2, diagonal % 2)
  is_wide = @lanes == wide
  Picks {
    both: [@mask(0, row, column), if is_wide { @mask(0, row, 64 + column) } else { 0 }],
    best: [@mask(1, row, column), if is_wide { @mask(1, row, 64 + column) } else { 0 }],
  }
}

spec fn Signposts.has_picks(self, diagonal: Int, picks: Picks) -> Bool {
  kept = @picks(diagonal)
  kept.both[0] == picks.both[0]
    and kept.best[0] == picks.best[0]
    and (@lanes == narrow or (kept.both[1] == picks.both[1] and kept.best[1] == picks.best[1]))
}

spec fn Signposts.add_row_to(self, earlier: Signposts, row: Int, even: Picks, odd: Picks) -> Bool {
  @has_picks(2 * row, even)
    and @has_picks(2 * row + 1, odd)
    and every diagonal in 0..2 * row { @picks(diagonal) == earlier.picks(diagonal) }
}

spec fn Filled.has_diagonal(self, diagonal: Int, lanes: Int, picks: Picks, model: Warp) -> Bool {
  0 <= diagonal < @diagonals.size - 2
    and @diagonals[diagonal + 2].size == lanes
    and follows(
      model,
      diagonal,
      @diagonals[diagonal],
      @diagonals[diagonal + 1],
      @diagonals[diagonal + 2],
      picks,
    )
}

spec fn Filled.has_rows(self, rows: Int, map: Signposts, model: Warp) -> Bool {
  @diagonals.size >= 2
    and 0 <= map.lanes / 2 < @diagonals[0].size
    and @diagonals[0][map.lanes / 2] == 0
    and every diagonal in 0..2 * rows {
      @has_diagonal(diagonal, map.lanes, map.picks(diagonal), model)
    }
}

proof fn one_more_row(
  filled: Filled,
  next: Filled,
  row: Int,
  earlier: Signposts,
  map: Signposts,
  model: Warp,
  even: Picks,
  odd: Picks,
) {
  require row >= 0,
    filled.diagonals.size == 2 * row + 2,
    filled.diagonals.is_prefix_of(next.diagonals)
  require map.lanes == earlier.lanes, map.lanes == narrow or map.lanes == wide
  require filled.has_rows(row, earlier, model), map.add_row_to(earlier, row, even, odd)
  require next.has_diagonal(2 * row, map.lanes, even, model),
    next.has_diagonal(2 * row + 1, map.lanes, odd, model)
  claim next.has_rows(row + 1, map, model)

  same_picks(next, 2 * row, map, even, model)
}

proof fn same_picks(filled: Filled, diagonal: Int, map: Signposts, picks: Picks, model: Warp) {
  require map.lanes == narrow or map.lanes == wide
  require filled.has_diagonal(diagonal, map.lanes, picks, model), map.has_picks(diagonal, picks)
  claim filled.has_diagonal(diagonal, map.lanes, map.picks(diagonal), model)
}

// The band's cost for a cell.
spec fn Filled.cost(self, lanes: Int, i: Int, j: Int) -> Int {
  (at, lane) = (i + j + 2, (j - i + lanes) / 2)
  if 0 <= at < @diagonals.size and 0 <= lane < @diagonals[at].size {
    @diagonals[at][lane]
  } else {
    0
  }
}

spec fn Filled.led_to(self, map: Signposts, model: Warp) -> Bool {
  @cost(map.lanes, 0, 0) <= model.gap(0, 0) and every diagonal in 1..2 * map.size {
    @has_diagonal(diagonal, map.lanes, map.picks(diagonal), model)
  }
}

proof fn all_rows_are_done(filled: Filled, earlier: Signposts, map: Signposts, model: Warp) {
  require map.lanes == narrow or map.lanes == wide,
    map.lanes == earlier.lanes,
    map.size == earlier.size,
    map.size >= 1
  require filled.has_rows(map.size, earlier, model), model.has(0, 0)
  require every diagonal in 1..2 * map.size { map.picks(diagonal) == earlier.picks(diagonal) }
  claim filled.led_to(map, model)
}
