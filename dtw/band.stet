// Aligns two curves of one size by filling only the middle of the table, in registers.
//
// As in diagonals.stet, the cells of an anti-diagonal are computed together. Here that's just the
// cells nearest to the unwarped path, with a 16-bit lane for each. The answer is only given when
// it's sure to be the whole table's, ties included, which takes two checks:
// - A path that leaves the band and comes back has to warp twice for each lane. The path that was
//   found must cost less than those penalties alone.
// - A cost that outgrows 16 bits stops at the largest value, so the band can understate a cost, but
//   never overstates one. The path's real cost must be what the band gave. Then each of its cells
//   was exact, and each way in that it turned down really is no better.
// proofs/band_checks.stet proves that those are enough.
import masks
import ./alignment { SampleCount, max_samples }
import ./runs { Path, Point, Run, RunSize, cheapest_runs, longest_run, straight_steps }
import ./scratch { make_room }
import ./warp { Step, Warp, before }

part proofs/band_checks, proofs/band_fill, proofs/band_trace

// A band has one of these numbers of lanes.
pub const narrow = 32
pub const wide = 64

// The band aligns forces that have been scaled, and rounded to whole notches. These limits let a
// difference and a penalty share a lane.
pub const max_notch = 10_000
pub type Notch = i16 where -max_notch <= it <= max_notch
pub type Penalty = u16 where it <= max_notch

// A curve has this many spare notches at each end, for the lanes that are outside the table.
pub const margin = wide

// Cell (i, j) is in row (i + j) / 2 and column j - i + lanes, and two columns share a lane. So a
// row has two diagonals, an even one and an odd one, and a step that advances both curves stays in
// its column. Each 32 lanes of a diagonal keep two masks for each row, and those are in planes:
// lanes that prefer to advance both curves, on even and odd diagonals, and then likewise for the
// best.
pub data Band {
  choices: List<u32> = [],
  // Across the lanes j rises and i falls, so the best stroke is reversed to read both forward.
  backward: List<Notch> = [],
  path: Path = Path {},
}

// The two curves, without their margins.
pub spec fn inner_warp(best: [Notch], stroke: [Notch], size: Int, penalty: u16) -> Warp {
  require 0 <= size, best.size >= margin + size, stroke.size >= margin + size

  Warp { best: best[margin..margin + size], stroke: stroke[margin..margin + size], penalty }
}

// Finds the path and returns its cost, or none if the cheapest path may be outside the band.
pub simd fn Band.align<lanes>(
  edit self,
  best: [Notch],
  stroke: [Notch],
  size: SampleCount,
  penalty: Penalty,
) -> Int? {
  require best.size >= size + 2 * margin, stroke.size >= size + 2 * margin
  proved require lanes == narrow or lanes == wide
  spec model = inner_warp(best, stroke, size, penalty)
  claim if result is some(cost) {
    cost == model.cost(size - 1, size - 1) and @path.is_cheapest(model)
  }

  middle = lanes / 2
  make_room(edit @backward, size + 2 * lanes, 0)
  for at in 0..size + middle by lanes {
    invariant every k in 0..min(at, size + middle) {
      @backward[k] == best[margin + middle + size - 1 - k]
    }

    var row = [Notch(0); lanes]
    for k in 0..lanes { row[k] = best[margin + middle + size - 1 - at - k] }
    for k in 0..lanes { @backward[at + k] = row[k] }
  }

  plane_size = longest_run + size
  make_room(edit @choices, lanes / 8 * plane_size, 0)
  edit choices = @choices[..lanes / 8 * plane_size]
  (cost, filled) = fill<lanes>(
    @backward,
    stroke[margin - middle..],
    size,
    penalty,
    edit choices,
    proof_only(model),
  )
  if cost >= 2 * lanes * Int(penalty) { return none }
  if trace_back<lanes>(choices, best, stroke, size, penalty, edit @path) != cost { return none }
  proof the_checks_are_enough(filled, Signposts { choices, lanes, size }, model)
  cost
}

// Costs are lowered by the least of them once in this many rows, to keep them small.
const rows_per_rebase = 32

// Returns the last cell's cost. A proof also gets every cell's.
inline fn fill<lanes>(
  backward: [Notch],
  forward: [Notch],
  size: SampleCount,
  penalty: Penalty,
  edit choices: [u32],
  model: ProofOnly<Warp>,
) -> (Int, ProofOnly<Filled>) {
  require backward.size >= size + lanes, forward.size >= size + lanes
  require choices.size == lanes / 8 * (longest_run + size)
  proved require lanes == narrow or lanes == wide
  proved require model.penalty == penalty and is_laid_out(model, backward, forward, size, lanes)
  claim result.1.led_to(Signposts { choices, lanes, size }, model)
  claim result.0 == result.1.cost(lanes, size - 1, size - 1)

  plane_size = longest_run + size

  // The path starts from a cell of no cost in the row before the first.
  var even = Diagonal<lanes>.unreachable(penalty)
  var odd = Diagonal<lanes>.unreachable(penalty)
  var base = 0
  even.costs[lanes / 2] = 0
  even.warped[lanes / 2] = penalty
  spec var filled = Filled { diagonals: [plus(even.costs, 0), plus(odd.costs, 0)] }
  spec var rows = 0
  for first_row in 0..size by rows_per_rebase {
    invariant rows == min(first_row, size) and 0 <= base <= 0xffff * first_row
    invariant is_warped(even.costs, even.warped, penalty)
      and is_warped(odd.costs, odd.warped, penalty)
    invariant filled.ends_with(rows, even.costs, odd.costs, base)
    invariant filled.has_rows(rows, Signposts { choices, lanes, size }, model)

    var least = u16.max_value()
    for k in 0..lanes { least = min(least, min(even.costs[k], odd.costs[k])) }

    base += least
    even.lower(least)
    odd.lower(least)

    for row in first_row..min(size, first_row + rows_per_rebase) {
      invariant rows == row

      var here = [Notch(0); lanes], on_even = [Notch(0); lanes], on_odd = [Notch(0); lanes]
      for k in 0..lanes { here[k] = backward[size - 1 - row + k] }
      for k in 0..lanes { on_even[k] = forward[row + k] }
      for k in 0..lanes { on_odd[k] = forward[row + k + 1] }

      spec (last_even, last_odd) = (even.costs, odd.costs)
      even_picks = even.advance(odd, true, here, on_even, penalty)
      odd_picks = odd.advance(even, false, here, on_odd, penalty)

      spec earlier = Signposts { choices, lanes, size }
      keep<lanes>(edit choices, size, row, even_picks, odd_picks)

      spec next = Filled {
        diagonals: filled.diagonals + [plus(even.costs, base), plus(odd.costs, base)],
      }

      proof {
        diagonal_follows(
          model,
          2 * row,
          filled.diagonals[2 * row],
          filled.diagonals[2 * row + 1],
          last_even,
          last_odd,
          even.costs,
          base,
          here,
          on_even,
          even_picks,
        )
        diagonal_follows(
          model,
          2 * row + 1,
          filled.diagonals[2 * row + 1],
          plus(even.costs, base),
          last_odd,
          even.costs,
          odd.costs,
          base,
          here,
          on_odd,
          odd_picks,
        )
        one_more_row(
          filled,
          next,
          row,
          earlier,
          Signposts { choices, lanes, size },
          model,
          even_picks,
          odd_picks,
        )
      }

      spec filled = next
      spec rows += 1
    }
  }

  // No step leads into the first cell.
  spec earlier = Signposts { choices, lanes, size }
  choices[4 * (lanes / 64) * plane_size + longest_run] = 0
  proof all_rows_are_done(filled, earlier, Signposts { choices, lanes, size }, model)
  (base + even.costs[lanes / 2], proof_only(filled))
}

// The lanes of a diagonal that prefer to advance both curves, and those that would rather advance
// the best stroke than the other, 32 to a word.
type Picks { both: [u32; 2], best: [u32; 2] }

inline fn keep<lanes>(edit choices: [u32], size: SampleCount, row: Int, even: Picks, odd: Picks) {
  require choices.size == lanes / 8 * (longest_run + size), 0 <= row < size
  proved require lanes == narrow or lanes == wide
  claim Signposts { choices, lanes, size }.add_row_to(
    Signposts { choices: old choices, lanes, size },
    row,
    even,
    odd,
  )

  plane_size = longest_run + size
  for word in 0..lanes / 32 {
    at = 4 * word * plane_size + longest_run + row
    choices[at] = even.both[word]
    choices[at + plane_size] = odd.both[word]
    choices[at + 2 * plane_size] = even.best[word]
    choices[at + 3 * plane_size] = odd.best[word]
  }
}

// Each cell's cost less the base, and the same with the penalty for warping out of that cell.
type Diagonal<lanes> { costs: [u16; lanes], warped: [u16; lanes] }

inline fn Diagonal.unreachable(penalty: Penalty) -> Diagonal<lanes> {
  Diagonal { costs: [u16.max_value() - penalty; lanes], warped: [u16.max_value(); lanes] }
}

inline fn Diagonal.lower(edit self, amount: u16) {
  proved require every k in 0..lanes { amount <= @costs[k] <= @warped[k] }
  claim every k in 0..lanes {
    @costs[k] == (old @costs)[k] - amount and @warped[k] == (old @warped)[k] - amount
  }

  for k in 0..lanes { @costs[k] -= amount }
  for k in 0..lanes { @warped[k] -= amount }
}

// Replaces a diagonal's costs with those of the next row, from the diagonal that's between them.
inline fn Diagonal.advance(
  edit self,
  other: Diagonal<lanes>,
  is_even: Bool,
  best: [Notch; lanes],
  stroke: [Notch; lanes],
  penalty: Penalty,
) -> Picks {
  proved require (lanes == narrow or lanes == wide)
    and is_warped(other.costs, other.warped, penalty)
  claim is_warped(@costs, @warped, penalty)
  claim is_advanced(old @costs, other.costs, @costs, is_even, best, stroke, penalty, result)

  // Rotating joins the band's two edges, but going that way round costs as much as leaving it.
  between = other.warped
  var rotated = [u16(0); lanes], least = [u16(0); lanes]
  for k in 0..lanes {
    rotated[k] = between[(k + if is_even { lanes - 1 } else { 1 }) % lanes]
  }

  for k in 0..lanes { least[k] = min(min(@costs[k], between[k]), rotated[k]) }

  // These two comparisons are the rule for ties.
  (by_best, by_stroke) = if is_even { (between, rotated) } else { (rotated, between) }
  var picks = Picks { both: [0; 2], best: [0; 2] }
  for word in 0..lanes / 32 {
    invariant every k in 0..32 * word {
      has_bit(picks.both[k / 32], k % 32) == (least[k] == @costs[k])
        and has_bit(picks.best[k / 32], k % 32) == (by_best[k] <= by_stroke[k])
    }

    picks.both[word] = masks.bitmask_x32(k => least[32 * word + k] == @costs[32 * word + k])
    picks.best[word] = masks.bitmask_x32(k => by_best[32 * word + k] <= by_stroke[32 * word + k])
  }

  for k in 0..lanes {
    warped = least[k].saturating_add((best[k] - stroke[k]).abs() + penalty)
    (@costs[k], @warped[k]) = (warped - penalty, warped)
  }

  picks
}

// Follows the choices back from the finish, a run at a time. Returns the path's real cost, or none
// if it leads out of the table.
inline fn trace_back<lanes>(
  choices: [u32],
  best: [Notch],
  stroke: [Notch],
  size: SampleCount,
  penalty: Penalty,
  edit path: Path,
) -> Int? {
  require choices.size == lanes / 8 * (longest_run + size)
  require best.size >= size + 2 * margin, stroke.size >= size + 2 * margin
  proved require lanes == narrow or lanes == wide
  spec model = inner_warp(best, stroke, size, penalty)
  spec map = Signposts { choices, lanes, size }
  claim if result is some(cost) { cost == map.cost(model, size - 1, size - 1) }
  claim if result is not none and map.agree(model, size - 1, size - 1) { path.is_cheapest(model) }

  var row = size - 1, column = lanes, pairs = 0, totals = [u32(0); 16]
  path.runs.clear()

  // The cell that's been reached, and how many warps there are after it.
  spec var at_i = size - 1, at_j = size - 1, warps = 0
  spec whole = cheapest_runs(model, size - 1, size - 1)
  loop {
    invariant -1 <= at_i < size and -1 <= at_j < size
    invariant column == at_j - at_i + lanes and 2 * row <= at_i + at_j <= 2 * row + 1
    invariant 0 <= warps <= pairs and warps == 2 * (pairs - size + 1) + at_i + at_j
    invariant pairs == path.runs.sum(run => run.size)
    invariant every k in 0..16 { totals[k] <= 4 * max_notch * pairs }
    invariant map.cost(model, size - 1, size - 1)
      == map.cost(model, at_i, at_j) + totals.sum() + warps * penalty
    invariant if map.agree(model, size - 1, size - 1) {
      at_i >= 0
        and at_j >= 0
        and map.agree(model, at_i, at_j)
        and path.runs + cheapest_runs(model, at_i, at_j) == whole
    }

    invariant row >= -1
    decreases 2 * row + (column & 1) + 2

    if not (0 <= column < 2 * lanes) or row < 0 { return none }
    run = last_run<lanes>(choices, size, row, column)
    first = row - run.steps
    (i, j) = (first + lanes / 2 - (column >> 1), first - lanes / 2 + ((column + 1) >> 1))
    if not (0 <= i < size and 0 <= j < size) { return none }
    prove i == at_i - run.steps and j == at_j - run.steps
    proof follow_run(map, model, at_i, at_j, run)
    path.runs.push(Run { best: i, stroke: j, size: run.steps + 1 })
    pairs += run.steps + 1
    spec earlier_total = totals.sum()
    add_gaps(
      edit totals,
      best[margin + i..][..longest_run],
      stroke[margin + j..][..longest_run],
      run.steps + 1,
    )
    prove totals.sum() == earlier_total + straight_cost(model, i, j, run.steps + 1) by {
      gaps_are_the_models(best, stroke, size, penalty, i, j, run.steps + 1)
    }

    if i + j == 0 { break }
    row = first - 1 + (Int(run.turn != 0) & column)
    column += run.turn
    spec at_i = before(run.step_in(), i, j).0
    spec at_j = before(run.step_in(), i, j).1
    spec warps += Int(run.turn != 0)
    prove warps == 2 * (pairs - size + 1) + at_i + at_j
  }

  prove warps == 2 * (pairs - size)

  // Two warps, one of each curve, add one pair to the path.
  path.pairs = pairs
  totals.sum() + 2 * (pairs - size) * penalty
}

// The steps back from a cell that advance both curves, and how the column changes on the one before
// those: by 1 if only the best stroke advances, and by -1 if only the other does.
type LastRun { steps: Int, turn: Int } where 0 <= steps < longest_run and -1 <= turn <= 1

inline fn last_run<lanes>(choices: [u32], size: SampleCount, row: Int, column: Int) -> LastRun {
  require choices.size == lanes / 8 * (longest_run + size), 0 <= row < size, 0 <= column < 2 * lanes
  proved require lanes == narrow or lanes == wide
  claim Signposts { choices, lanes, size }.lead_along(result, row, column)

  plane_size = longest_run + size
  lane = u32(1) << ((column >> 1) & 31)
  from = (if column < 64 { 0 } else { 4 * plane_size })
    + (if (column & 1) == 0 { 0 } else { plane_size })
    + row
    + 1
  by_both = choices[from..from + longest_run]
  by_best = choices[from + 2 * plane_size..][..longest_run]
  warps = masks.bitmask_x32(k => (by_both[k] & lane) == 0)
  best_warps = warps & masks.bitmask_x32(k => (by_best[k] & lane) != 0)

  // The run goes back to the latest warp, or else for its whole length. Whichever kind of warp has
  // the highest bit is the latest.
  stroke_warps = warps ^ best_warps
  run = LastRun {
    steps: (warps | 1).leading_zeros(),
    turn: Int(best_warps > stroke_warps) - Int(best_warps < stroke_warps),
  }

  proof latest_warp(warps, best_warps)

  run
}

// Adds the differences of the first `count` pairs to the totals.
inline fn add_gaps(edit totals: [u32; 16], best: [Notch], stroke: [Notch], count: RunSize) {
  require best.size == longest_run, stroke.size == longest_run
  proved require every k in 0..16 { totals[k] <= 8 * max_notch * max_samples }
  claim totals.sum() == (old totals).sum() + gaps_within(best, stroke, count)
  claim every k in 0..16 { totals[k] <= (old totals)[k] + 4 * max_notch }

  var gaps = [u16(0); longest_run]
  for k in 0..longest_run { gaps[k] = (best[k] - stroke[k]).abs() }
  for k in 0..longest_run {
    gaps[k] = if u16(k) < u16(count) { gaps[k] } else { 0 }
  }

  for k in 0..16 {
    invariant totals.sum() == (old totals).sum() + gaps[..k].sum() + gaps[16..16 + k].sum()

    totals[k] += gaps[k] + gaps[k + 16]
  }

  prove every k in 0..longest_run + 1 {
    gaps[..k].sum() == gaps_within(best, stroke, min(k, count))
  }
}
