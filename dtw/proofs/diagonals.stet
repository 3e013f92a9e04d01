// Why the diagonals hold the costs and the steps that warp.stet defines.
part of diagonals

spec fn held(model: Warp, i: Int, j: Int) -> Int {
  if i < 0 or j < 0 { unreachable } else { model.cost(i, j) }
}

// A list has a diagonal's costs, and at each end the cell that's just before the table.
spec fn holds(costs: [u32], model: Warp, diagonal: Int) -> Bool {
  costs.size > model.best.size and costs[0] == unreachable and every i in 0..model.best.size {
    if -1 <= diagonal - i < model.stroke.size { costs[i + 1] == held(model, i, diagonal - i) }
  }
}

// What fill_diagonal does in one lane.
spec fn is_lane(
  block: Choices,
  lane: Int,
  by_both: u32,
  by_best: u32,
  by_stroke: u32,
  penalty: u32,
  best: i16,
  stroke: i16,
  cost: u32,
) -> Bool {
  by_warp = min(by_best, by_stroke) +% penalty
  cost == min(by_both, by_warp) +% u32(distance(best, stroke))
    and has_bit(block.prefers_both, lane) == (by_both <= by_warp)
    and has_bit(block.prefers_best, lane) == (by_best <= by_stroke)
}

spec fn step_in(block: Choices, lane: Int) -> Step {
  if has_bit(block.prefers_both, lane) {
    :both
  } else if has_bit(block.prefers_best, lane) {
    :best
  } else {
    :stroke
  }
}

spec fn has_step(choices: [Choices], first_block: Int, position: Int, step: Step) -> Bool {
  at = first_block + position / lanes
  position >= 0 and 0 <= at < choices.size and step_in(choices[at], position % lanes) == step
}

spec fn has_step_into(choices: [Choices], blocks: Int, model: Warp, i: Int, j: Int) -> Bool {
  has_step(choices, (i + j) * blocks, min(i, model.stroke.size - 1 - j), model.step(i, j))
}

// The choices have the steps of the diagonals before this one.
spec fn has_steps(choices: [Choices], blocks: Int, model: Warp, diagonal: Int) -> Bool {
  every i in 1..model.best.size, j in 1..model.stroke.size {
    if i + j < diagonal { has_step_into(choices, blocks, model, i, j) }
  }
}

// No real cell's sums wrap, and a cell that's outside the table never wins.
proof fn lane_is_right(
  model: Warp,
  i: Int,
  j: Int,
  block: Choices,
  lane: Int,
  by_both: u32,
  by_best: u32,
  by_stroke: u32,
  cost: u32,
) {
  require model.has(i, j),
    i + j > 0,
    model.best.size <= max_samples,
    model.stroke.size <= max_samples
  require by_both == held(model, i - 1, j - 1),
    by_best == held(model, i - 1, j),
    by_stroke == held(model, i, j - 1)
  require is_lane(
    block,
    lane,
    by_both,
    by_best,
    by_stroke,
    model.penalty,
    model.best[i],
    model.stroke[j],
    cost,
  )
  claim cost == model.cost(i, j) and step_in(block, lane) == model.step(i, j)
}
