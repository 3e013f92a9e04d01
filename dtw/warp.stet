// The cheapest alignment, as a textbook defines it. The vector code and the row-by-row version are
// each proved to give this one, ties included.
import ./alignment { Alignment, Pair, covers, max_samples }

// Which curves advance on a step of the path.
pub type Step = both | best | stroke

// Two curves to align. Cell (i, j) pairs sample i of the best stroke with sample j of the other.
pub spec data Warp { best: List<i16>, stroke: List<i16>, penalty: u16 }

pub spec fn Warp.has(self, i: Int, j: Int) -> Bool { 0 <= i < @best.size and 0 <= j < @stroke.size }

pub spec fn Warp.gap(self, i: Int, j: Int) -> Int {
  claim 0 <= result <= 0xffff

  if @has(i, j) { (Int(@best[i]) - @stroke[j]).abs() } else { 0 }
}

// The cost of the cheapest path from the start to a cell.
pub spec fn Warp.cost(self, i: Int, j: Int) -> Int {
  opaque

  decreases max(i, 0) + max(j, 0)
  claim 0 <= result <= 2 * 0xffff * (max(i, 0) + max(j, 0) + 1)

  @gap(i, j)
    + if i <= 0 and j <= 0 {
      0
    } else if i <= 0 {
      @cost(i, j - 1) + @penalty
    } else if j <= 0 {
      @cost(i - 1, j) + @penalty
    } else {
      min(@cost(i - 1, j - 1), min(@cost(i - 1, j), @cost(i, j - 1)) + @penalty)
    }
}

// That path's last step. A tie goes to both curves, and then to the best stroke.
pub spec fn Warp.step(self, i: Int, j: Int) -> Step {
  if i <= 0 { return :stroke }
  if j <= 0 { return :best }
  if @cost(i - 1, j - 1) <= min(@cost(i - 1, j), @cost(i, j - 1)) + @penalty { return :both }
  if @cost(i - 1, j) <= @cost(i, j - 1) { :best } else { :stroke }
}

// The cell that a step into (i, j) comes from.
pub spec fn before(step: Step, i: Int, j: Int) -> (Int, Int) {
  (if step is :stroke { i } else { i - 1 }, if step is :best { j } else { j - 1 })
}

// The cheapest path from the start to a cell.
pub spec fn Warp.path(self, i: u16, j: u16) -> [Pair] {
  opaque

  decreases i + j
  claim covers(result, i + 1, j + 1)

  here = Pair { best: i, stroke: j }
  if i == 0 and j == 0 { return [here] }
  (from_i, from_j) = before(@step(i, j), i, j)
  @path(u16(from_i), u16(from_j)) + [here]
}

// An alignment is the cheapest path from the start to the finish, and its cost.
pub spec fn Warp.gives(self, found: Alignment) -> Bool {
  (i, j) = (@best.size - 1, @stroke.size - 1)
  0 <= i < max_samples
    and 0 <= j < max_samples
    and found.cost == @cost(i, j)
    and found.path == @path(u16(i), u16(j))
}

// What any path costs: its gaps, and the penalty for each step on which only one curve advances.
pub spec fn Warp.cost_of(self, path: [Pair]) -> Int {
  last = path.last() else return 0
  rest = path[..path.size - 1]
  is_warp = rest.last() is some(other) and (other.best == last.best or other.stroke == last.stroke)
  @cost_of(rest) + @gap(last.best, last.stroke) + if is_warp { @penalty } else { 0 }
}

pub proof fn the_cost_is_the_paths(warp: Warp, i: u16, j: u16) {
  decreases i + j
  claim warp.cost_of(warp.path(i, j)) == warp.cost(i, j)

  if i == 0 and j == 0 { return }
  (from_i, from_j) = before(warp.step(i, j), i, j)
  the_cost_is_the_paths(warp, u16(from_i), u16(from_j))
}

pub proof fn no_path_is_cheaper(warp: Warp, path: [Pair], i: Int, j: Int) {
  require covers(path, i + 1, j + 1)
  decreases path.size
  claim i >= 0 and j >= 0 and warp.cost(i, j) <= warp.cost_of(path)

  if path.size > 1 {
    from = path[path.size - 2]
    no_path_is_cheaper(warp, path[..path.size - 1], from.best, from.stroke)
  }
}
