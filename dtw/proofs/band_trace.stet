// Why trace_back follows a band's choices, whatever they are, and gives that path's real cost.
part of band

// A band's choices, each of which points the way back from a cell.
spec data Signposts { choices: List<u32>, lanes: Int, size: Int }

// The mask of a kind, 0 for both curves or 1 for the best, that has a column's choice in a row.
spec fn Signposts.mask(self, kind: Int, row: Int, column: Int) -> u32 {
  plane_size = longest_run + @size
  at = (if column < 64 { 0 } else { 4 * plane_size })
    + (if kind == 0 { 0 } else { 2 * plane_size })
    + (if column % 2 == 0 { 0 } else { plane_size })
    + longest_run
    + row
  if 0 <= at < @choices.size { @choices[at] } else { 0 }
}

spec fn Signposts.step_at(self, row: Int, column: Int) -> Step {
  lane = column / 2 % 32
  if has_bit(@mask(0, row, column), lane) { return :both }
  if has_bit(@mask(1, row, column), lane) { :best } else { :stroke }
}

spec fn Signposts.step(self, i: Int, j: Int) -> Step {
  opaque

  @step_at((i + j) / 2, j - i + @lanes)
}

spec fn Signposts.has(self, i: Int, j: Int) -> Bool {
  0 <= i < @size and 0 <= j < @size and -@lanes <= j - i < @lanes
}

// More than any path that's accepted can cost.
const lost = 1 << 40

// The real cost of the path that the choices give. It's at least `lost` if that leaves the band.
spec fn Signposts.cost(self, model: Warp, i: Int, j: Int) -> Int {
  opaque

  decreases max(0, i + j + 2)
  claim result >= 0

  if not @has(i, j) { return lost }
  if i == 0 and j == 0 { return model.gap(0, 0) }
  (from_i, from_j) = before(@step(i, j), i, j)
  @cost(model, from_i, from_j)
    + model.gap(i, j)
    + if @step(i, j) is :both { 0 } else { model.penalty }
}

// The choices are the whole table's, all the way back from a cell.
spec fn Signposts.agree(self, model: Warp, i: Int, j: Int) -> Bool {
  opaque

  decreases max(0, i + j)

  if not @has(i, j) { return false }
  if i == 0 and j == 0 { return true }
  (from_i, from_j) = before(model.step(i, j), i, j)
  @step(i, j) == model.step(i, j) and @agree(model, from_i, from_j)
}

spec fn LastRun.step_in(self) -> Step {
  if @turn == 0 { :both } else if @turn == 1 { :best } else { :stroke }
}

spec fn Signposts.lead_along(self, run: LastRun, row: Int, column: Int) -> Bool {
  (every back in 0..run.steps { @step_at(row - back, column) is :both })
    and @step_at(row - run.steps, column) == run.step_in()
    and (run.turn != 0 or run.steps == longest_run - 1)
}

proof fn latest_warp(warps: u32, best_warps: u32) {
  spec latest = 31 - (warps | 1).leading_zeros()
  spec stroke_warps = warps ^ best_warps

  require (best_warps & warps) == best_warps

  claim 0 <= latest < 32 and (latest == 0 or has_bit(warps, latest)) by bits
  claim every k in 0..32 { k <= latest or not has_bit(warps, k) } by bits
  claim (best_warps == stroke_warps) == not has_bit(warps, latest) by bits
  claim (best_warps > stroke_warps) == has_bit(best_warps, latest) by bits
}

spec fn gaps_within(best: [Notch], stroke: [Notch], count: Int) -> Int {
  require count <= best.size, count <= stroke.size
  decreases max(count, 0)

  if count <= 0 { return 0 }
  gaps_within(best, stroke, count - 1) + (best[count - 1] - stroke[count - 1]).abs()
}

// The gaps of some pairs from (i, j) onward, with no warping.
spec fn straight_cost(model: Warp, i: Int, j: Int, count: Int) -> Int {
  decreases max(count, 0)

  if count <= 0 { return 0 }
  straight_cost(model, i, j, count - 1) + model.gap(i + count - 1, j + count - 1)
}

proof fn gaps_are_the_models(
  best: [Notch],
  stroke: [Notch],
  size: SampleCount,
  penalty: Penalty,
  i: Int,
  j: Int,
  count: Int,
) {
  require best.size >= size + 2 * margin, stroke.size >= size + 2 * margin
  require 0 <= count <= longest_run, 0 <= i <= size - count, 0 <= j <= size - count
  decreases count
  claim gaps_within(best[margin + i..][..longest_run], stroke[margin + j..][..longest_run], count)
    == straight_cost(inner_warp(best, stroke, size, penalty), i, j, count)

  if count > 0 {
    gaps_are_the_models(best, stroke, size, penalty, i, j, count - 1)
  }
}

// What's known of some steps back from (i, j) that each advance both curves.
proof fn follow_straight(map: Signposts, model: Warp, i: Int, j: Int, steps: Int, limit: Int) {
  spec (first_i, first_j) = (i - steps, j - steps)

  require 0 <= steps <= limit, map.has(i, j), first_i >= 0, first_j >= 0
  require every at in first_i + 1..i + 1 { map.step(at, at + j - i) is :both }
  decreases steps

  claim map.cost(model, i, j) + model.gap(first_i, first_j)
    == map.cost(model, first_i, first_j) + straight_cost(model, first_i, first_j, steps + 1)
  claim if map.agree(model, i, j) {
    map.agree(model, first_i, first_j)
      and straight_steps(model, i, j, limit)
        == steps + straight_steps(model, first_i, first_j, limit - steps)
  }

  if steps > 0 {
    follow_straight(map, model, i - 1, j - 1, steps - 1, limit - 1)
  }
}

// What one pass of trace_back's loop does.
proof fn follow_run(map: Signposts, model: Warp, i: Point, j: Point, run: LastRun) {
  spec (first_i, first_j) = (i - run.steps, j - run.steps)
  spec from = before(run.step_in(), first_i, first_j)
  spec (from_i, from_j) = (from.0, from.1)
  spec is_first = first_i == 0 and first_j == 0

  require map.has(i, j), first_i >= 0, first_j >= 0
  require map.lead_along(run, (i + j) / 2, j - i + map.lanes)

  claim map.cost(model, i, j)
    == straight_cost(model, first_i, first_j, run.steps + 1)
      + if is_first {
        0
      } else {
        map.cost(model, from_i, from_j) + if run.turn == 0 { 0 } else { model.penalty }
      }

  claim if map.agree(model, i, j) {
    found = Run { best: first_i, stroke: first_j, size: run.steps + 1 }
    if is_first {
      cheapest_runs(model, i, j) == [found]
    } else {
      from_i >= 0
        and from_j >= 0
        and map.agree(model, from_i, from_j)
        and cheapest_runs(model, i, j) == [found] + cheapest_runs(model, from_i, from_j)
    }
  }

  follow_straight(map, model, i, j, run.steps, longest_run - 1)
}
