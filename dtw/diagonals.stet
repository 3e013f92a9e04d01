// Fills the alignment table with vector instructions, an anti-diagonal at a time.
//
// Cell (i, j) pairs sample i of the best stroke with sample j of the other. It's on diagonal i + j,
// and depends only on the two diagonals before that, so a diagonal's cells are computed together,
// in blocks of 16. Only three diagonals of costs are kept, which stay in the first-level cache.
// What's kept of the whole table is two bits for each cell, which say how the cheapest path got
// there.
import masks
import ./alignment { SampleCount, max_samples }
import ./warp { Step, Warp }

part proofs/diagonals

const lanes = 16

// The cost of a cell outside the table. It loses to any real cost, and has room for a penalty.
const unreachable: u32 = 0xffff_0000

expect (2 * max_samples - 1) * 2 * 0xffff < unreachable

// The steps into a block of cells, with a bit for each lane.
type Choices { prefers_both: u16, prefers_best: u16 }

pub type Table {
  pub readonly cost: Int,
  pub readonly best_size: SampleCount,
  pub readonly stroke_size: SampleCount,
  blocks_per_diagonal: BlockCount,
  choices: List<Choices>,
}
  where choices.size == (best_size + stroke_size - 1) * blocks_per_diagonal
    and blocks_per_diagonal * lanes >= min(best_size, stroke_size)

type Lane = Int where 0 <= it < lanes
type BlockCount = Int where 1 <= it <= max_samples / lanes

// The table has the cheapest path's cost, and its last step into each cell.
pub spec fn Table.solves(self, model: Warp) -> Bool {
  @best_size == model.best.size
    and @stroke_size == model.stroke.size
    and @cost == model.cost(@best_size - 1, @stroke_size - 1)
    and has_steps(@choices, @blocks_per_diagonal, model, @best_size + @stroke_size - 1)
}

pub simd fn fill(best: [i16], stroke: [i16], warp_penalty: u16) -> Table {
  require 1 <= best.size <= max_samples, 1 <= stroke.size <= max_samples
  spec model = Warp { best, stroke, penalty: warp_penalty }
  claim result.solves(model)

  best_size = SampleCount(best.size)
  stroke_size = SampleCount(stroke.size)
  diagonal_count = best_size + stroke_size - 1

  // Along a diagonal j falls as i rises, so the stroke is reversed to let both be read forward.
  // Each list has a block to spare, since a diagonal's last block may run past its end.
  var forward = List.filled(best_size + lanes, i16(0))
  var backward = List.filled(stroke_size + lanes, i16(0))
  for i in 0..best_size { forward[i] = best[i] }
  for j in 0..stroke_size { backward[j] = stroke[stroke_size - 1 - j] }

  blocks_per_diagonal = min(best_size, stroke_size).ceil_div(lanes)
  var choices =
    List.filled(diagonal_count * blocks_per_diagonal, Choices { prefers_both: 0, prefers_best: 0 })

  // A diagonal keeps row i's cost at i + 1. Item 0 is the row above the table, and isn't written.
  var older = List.filled(1 + best_size + lanes, unreachable)
  var previous = copy older, current = copy older
  previous[1] = distance(best[0], stroke[0])

  for diagonal in 1..diagonal_count {
    invariant holds(older, model, diagonal - 2) and holds(previous, model, diagonal - 1)
    invariant current[0] == unreachable

    start = first_row(diagonal, stroke_size)
    end = min(best_size, diagonal + 1)
    blocks = (end - start + lanes - 1) / lanes
    width = blocks * lanes
    stroke_start = stroke_size - 1 - (diagonal - start)
    first_block = diagonal * blocks_per_diagonal
    fill_diagonal(
      forward[start..start + width],
      backward[stroke_start..stroke_start + width],
      warp_penalty,
      older[start..start + width],
      previous[start..start + width + 1],
      edit current[start + 1..start + 1 + width],
      edit choices[first_block..first_block + blocks],
    )

    // The spare lanes wrote nonsense past the end. Real cells only ever read the first of those.
    current[end + 1] = unreachable
    prove every i in start..end {
      current[i + 1] == model.cost(i, diagonal - i)
        and has_step(choices, first_block, i - start, model.step(i, diagonal - i))
    } by {
      k = i - start
      lane_is_right(
        model,
        i,
        diagonal - i,
        choices[first_block + k / lanes],
        k % lanes,
        older[i],
        previous[i],
        previous[i + 1],
        current[i + 1],
      )
    }

    swap(edit older, edit previous)
    swap(edit previous, edit current)
  }

  Table { cost: previous[best_size], best_size, stroke_size, blocks_per_diagonal, choices }
}

// The slices are lined up so that cell k is reached from older[k] if both curves advance, from
// previous[k] if only the best stroke does, and from previous[k + 1] if only the other does.
inline fn fill_diagonal(
  best: [i16],
  stroke: [i16],
  warp_penalty: u32,
  older: [u32],
  previous: [u32],
  edit current: [u32],
  edit choices: [Choices],
) {
  require current.size == choices.size * lanes, best.size == current.size
  require stroke.size == current.size, older.size == current.size, previous.size == current.size + 1
  claim every k in 0..current.size {
    is_lane(
      choices[k / lanes],
      k % lanes,
      older[k],
      previous[k],
      previous[k + 1],
      warp_penalty,
      best[k],
      stroke[k],
      current[k],
    )
  }

  for block in 0..choices.size {
    at = block * lanes
    var by_both = [u32(0); lanes], by_best = [u32(0); lanes], by_stroke = [u32(0); lanes]
    for k in 0..lanes { by_both[k] = older[at + k] }
    for k in 0..lanes { by_best[k] = previous[at + k] }
    for k in 0..lanes { by_stroke[k] = previous[at + k + 1] }

    // Only a spare lane can wrap: see `unreachable` for why a real cell's sums fit.
    var by_warp = [u32(0); lanes], costs = [u32(0); lanes]
    for k in 0..lanes { by_warp[k] = min(by_best[k], by_stroke[k]) +% warp_penalty }
    for k in 0..lanes {
      costs[k] = min(by_both[k], by_warp[k]) +% u32(distance(best[at + k], stroke[at + k]))
    }

    for k in 0..lanes { current[at + k] = costs[k] }

    // These two comparisons are the rule for ties.
    choices[block] = Choices {
      prefers_both: masks.bitmask_x16(k => by_both[k] <= by_warp[k]),
      prefers_best: masks.bitmask_x16(k => by_best[k] <= by_stroke[k]),
    }
  }
}

// The absolute difference. It may not fit an i16, but its 16 bits are right as a u16.
inline fn distance(a: i16, b: i16) -> u16 {
  claim result == (Int(a) - b).abs()

  u16.wrap(max(a, b) -% min(a, b))
}

inline fn first_row(diagonal: Int, stroke_size: SampleCount) -> Int {
  max(0, diagonal - (stroke_size - 1))
}

// Returns the last step of the cheapest path to a cell.
pub fn Table.step_into(self, i: Size, j: Size) -> Step {
  require i < @best_size, j < @stroke_size
  claim if i == 0 {
    result is :stroke
  } else {
    if j == 0 { result is :best }
  }

  claim every model: Warp {
    if @solves(model) { result == model.step(i, j) }
  }

  // On an edge of the table there's only one way back.
  if i == 0 { return :stroke }
  if j == 0 { return :best }

  position = i - first_row(i + j, @stroke_size)
  block = @choices[(i + j) * @blocks_per_diagonal + position / lanes]
  block.step(position % lanes)
}

inline fn Choices.step(self, lane: Lane) -> Step {
  bit = u16(1) << lane
  if (@prefers_both & bit) != 0 {
    :both
  } else if (@prefers_best & bit) != 0 {
    :best
  } else {
    :stroke
  }
}
