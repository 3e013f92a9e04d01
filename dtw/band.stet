// Aligns two curves of one size by filling only the middle of the table, in registers.
//
// As in diagonals.stet, the cells of an anti-diagonal are computed together. Here that's just the
// 32 cells nearest to the unwarped path, whose 16-bit costs fit one vector. The answer is only
// given when it's sure to be the whole table's, ties included, which takes two checks:
// - A path that leaves the band has to warp 64 times. The path that was found must cost less than
//   those penalties alone.
// - A cost that outgrows 16 bits stops at the largest value, so the band can understate a cost, but
//   never overstates one. The path's real cost must be what the band gave. Then each of its cells
//   was exact, and each way in that it turned down really is no better.
import masks
import ./alignment { max_samples }
import ./runs { Path, Run, longest_run }

const lanes = 32
const middle = lanes / 2

// The warps that it takes to leave the band and come back.
const warps_to_leave = 2 * lanes

// These limits let a difference and a penalty share a lane.
pub const max_level = 10_000
pub type Level = i16 where -max_level <= it <= max_level
pub type Penalty = u16 where it <= max_level

// A curve has this many spare levels at each end, for the lanes that are outside the table.
pub const margin = 32

type SampleCount = Int where 1 <= it <= max_samples

// Cell (i, j) is in row (i + j) / 2 and lane (j - i + 32) / 2. So a row has two diagonals, an even
// one and an odd one, and a step that advances both curves stays in its lane. Each diagonal keeps
// two masks, with a bit for each lane, and there's a plane for each of those four kinds of mask.
pub data Band {
  choices: List<u32> = [],
  // Across the lanes j rises and i falls, so the best stroke is reversed to read both forward.
  backward: List<Level> = [],
  path: Path = Path {},
}

// Finds the path and returns its cost, or none if the cheapest path may be outside the band.
pub simd fn Band.align(
  edit self,
  best: [Level],
  stroke: [Level],
  size: SampleCount,
  penalty: Penalty,
) -> Int? {
  require best.size >= size + 2 * margin, stroke.size >= size + 2 * margin

  @backward.grow_to(size + 2 * lanes, 0)
  for at in 0..size + middle by lanes {
    var row = [Level(0); lanes]
    for k in 0..lanes { row[k] = best[margin + middle + size - 1 - at - k] }
    for k in 0..lanes { @backward[at + k] = row[k] }
  }

  plane_size = longest_run + size
  @choices.grow_to(4 * plane_size, 0)
  edit choices = @choices[..4 * plane_size]
  cost = fill(@backward, stroke[margin - middle..], size, penalty, edit choices)
  if cost >= warps_to_leave * Int(penalty) { return none }
  if trace_back(choices, best, stroke, size, penalty, edit @path) != cost { return none }
  cost
}

// Costs are lowered by the least of them once in this many rows, to keep them small.
const rows_per_rebase = 32

// Returns the last cell's cost.
inline fn fill(
  backward: [Level],
  forward: [Level],
  size: SampleCount,
  penalty: Penalty,
  edit choices: [u32],
) -> Int {
  require backward.size >= size + lanes, forward.size >= size + lanes
  require choices.size == 4 * (longest_run + size)

  plane_size = longest_run + size

  // The path starts from a cell of no cost in the row before the first.
  var even = Diagonal.unreachable(penalty), odd = Diagonal.unreachable(penalty), base = 0
  even.costs[middle] = 0
  even.warped[middle] = penalty
  for first_row in 0..size by rows_per_rebase {
    var least = u16.max_value()
    for k in 0..lanes { least = min(least, min(even.costs[k], odd.costs[k])) }
    base += least
    even.lower(least)
    odd.lower(least)

    for row in first_row..min(size, first_row + rows_per_rebase) {
      var here = [Level(0); lanes], on_even = [Level(0); lanes], on_odd = [Level(0); lanes]
      for k in 0..lanes { here[k] = backward[size - 1 - row + k] }
      for k in 0..lanes { on_even[k] = forward[row + k] }
      for k in 0..lanes { on_odd[k] = forward[row + k + 1] }

      // Rotating joins the band's two edges, but a path needs warps_to_leave to go that way round.
      var rotated = [u16(0); lanes]
      for k in 0..lanes { rotated[k] = odd.warped[(k + lanes - 1) % lanes] }
      (even_both, even_best) = even.advance(odd.warped, rotated, true, here, on_even, penalty)
      for k in 0..lanes { rotated[k] = even.warped[(k + 1) % lanes] }
      (odd_both, odd_best) = odd.advance(even.warped, rotated, false, here, on_odd, penalty)

      at = longest_run + row
      choices[at] = even_both
      choices[at + plane_size] = odd_both
      choices[at + 2 * plane_size] = even_best
      choices[at + 3 * plane_size] = odd_best
    }
  }

  // No step leads into the first cell.
  choices[longest_run] = 0
  base + even.costs[middle]
}

// Each cell's cost less the base, and the same with the penalty for warping out of that cell.
type Diagonal { costs: [u16; lanes], warped: [u16; lanes] }

inline fn Diagonal.unreachable(penalty: Penalty) -> Diagonal {
  Diagonal { costs: [u16.max_value() - penalty; lanes], warped: [u16.max_value(); lanes] }
}

inline fn Diagonal.lower(edit self, amount: u16) {
  for k in 0..lanes { @costs[k] -= amount }
  for k in 0..lanes { @warped[k] -= amount }
}

// Replaces a diagonal's costs with those of the next row, from the diagonal that's between them.
// Returns the lanes that prefer to advance both curves, and those that would rather advance the
// best stroke than the other. Those two comparisons are the rule for ties.
inline fn Diagonal.advance(
  edit self,
  between: [u16; lanes],
  rotated: [u16; lanes],
  is_even: Bool,
  best: [Level; lanes],
  stroke: [Level; lanes],
  penalty: Penalty,
) -> (u32, u32) {
  var least = [u16(0); lanes]
  for k in 0..lanes { least[k] = min(min(@costs[k], between[k]), rotated[k]) }
  prefers_both = masks.bitmask_x32(k => least[k] == @costs[k])
  for k in 0..lanes {
    warped = least[k].saturating_add((best[k] - stroke[k]).abs() + penalty)
    (@costs[k], @warped[k]) = (warped - penalty, warped)
  }

  (by_best, by_stroke) = if is_even { (between, rotated) } else { (rotated, between) }
  (prefers_both, masks.bitmask_x32(k => by_best[k] <= by_stroke[k]))
}

// Follows the choices back from the finish, a run at a time. Returns the path's real cost, or none
// if it leads out of the table.
inline fn trace_back(
  choices: [u32],
  best: [Level],
  stroke: [Level],
  size: SampleCount,
  penalty: Penalty,
  edit path: Path,
) -> Int? {
  require choices.size == 4 * (longest_run + size)
  require best.size >= size + 2 * margin, stroke.size >= size + 2 * margin

  plane_size = longest_run + size
  var row = size - 1, column = lanes, pairs = 0, totals = [u32(0); 16]
  path.runs.clear()
  loop {
    decreases 2 * row + (column & 1)

    // A column is a lane of the even or the odd diagonals, and is j - i + 32.
    if not (0 <= column < 2 * lanes) or row < 0 { return none }
    lane = u32(1) << (column >> 1)
    from = (-(column & 1) & plane_size) + row + 1
    by_both = choices[from..from + longest_run]
    by_best = choices[from + 2 * plane_size..][..longest_run]
    warps = masks.bitmask_x32(k => (by_both[k] & lane) == 0)
    best_warps = warps & masks.bitmask_x32(k => (by_best[k] & lane) != 0)

    // The run goes back to the latest warp, or else for its whole length.
    steps = (warps | 1).leading_zeros()
    first = row - steps
    (i, j) = (first + middle - (column >> 1), first - middle + ((column + 1) >> 1))
    if not (0 <= i < size and 0 <= j < size) { return none }
    path.runs.push(Run { best: i, stroke: j, size: steps + 1 })
    pairs += steps + 1

    var gaps = [u16(0); longest_run]
    for k in 0..longest_run {
      gaps[k] = (best[margin + i + k] - stroke[margin + j + k]).abs()
    }

    for k in 0..longest_run {
      gaps[k] = if u16(k) <= u16(steps) { gaps[k] } else { 0 }
    }

    for k in 0..16 { totals[k] += gaps[k] + gaps[k + 16] }
    if (i | j) == 0 { break }

    // Whichever kind of warp has the highest bit is the latest.
    stroke_warps = warps ^ best_warps
    row = first - 1 + (Int(warps != 0) & column)
    column += Int(best_warps > stroke_warps) - Int(best_warps < stroke_warps)
  }

  // Two warps, one of each curve, add one pair to the path.
  path.pairs = pairs
  totals.sum() + 2 * (pairs - size) * penalty
}
