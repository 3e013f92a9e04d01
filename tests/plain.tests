fn pairs(alignment: Alignment) -> List<(Int, Int)> {
  alignment.path.map(pair => (pair.best, pair.stroke))
}

test "a sample that's held is matched twice" {
  alignment = align([0, 5, 9, 2], [0, 5, 5, 8, 2], 0)
  expect alignment.cost == 1
  expect pairs(alignment) == [(0, 0), (1, 1), (1, 2), (2, 3), (3, 4)]
}

test "a penalty stops warping that would save less than it costs" {
  expect align([0, 9, 0, 0], [0, 0, 9, 0], 8).cost == 16
  expect pairs(align([0, 9, 0, 0], [0, 0, 9, 0], 10)) == [(0, 0), (1, 1), (2, 2), (3, 3)]
}

test "from the finish backward, ties go to both curves and then to the best stroke" {
  expect pairs(align([1, 1, 1], [1, 1], 0)) == [(0, 0), (1, 0), (2, 1)]
  expect pairs(align([0, 1, 0], [1, 0, 1], 0)) == [(0, 0), (0, 1), (1, 2), (2, 2)]
}

// Tries every path, with no table.
fn least_cost(best: [i16], stroke: [i16], penalty: u16) -> Int {
  var rests = List<Int>()
  if best.size > 1 and stroke.size > 1 { rests.push(least_cost(best[1..], stroke[1..], penalty)) }
  if best.size > 1 { rests.push(least_cost(best[1..], stroke, penalty) + penalty) }
  if stroke.size > 1 { rests.push(least_cost(best, stroke[1..], penalty) + penalty) }
  (Int(best[0]) - stroke[0]).abs() + (rests.min() else 0)
}

type Short = List<i16> where 1 <= it.size <= 6

test "no path is cheaper, and the cost is the path's" (best: Short, stroke: Short, penalty: u16) {
  alignment = align(best, stroke, penalty)
  expect alignment.cost == least_cost(best, stroke, penalty)

  // A path with no warping has one cell for every two samples, and each warp adds half a cell.
  warps = 2 * alignment.path.size - best.size - stroke.size
  differences = alignment.path.sum(pair => (Int(best[pair.best]) - stroke[pair.stroke]).abs())
  expect alignment.cost == differences + warps * penalty
}
