fn kept(samples: [i16], percent: IdlePercent?) -> List<i16> {
  margins(samples, percent).drive(samples)
}

test "the drive keeps one idle sample at each end, where there is one" {
  expect kept([0, 1, 2, 50, 100, 1, 2, 0], 2) == [2, 50, 100, 1]
  expect kept([50, 100, 1, 2, 0], 2) == [50, 100, 1]
  expect kept([0, 1, 2, 100], 2) == [2, 100]
  expect kept([100], 20) == [100]
}

test "idle samples inside the drive stay" {
  expect kept([0, 0, 50, 0, -9, 0, 100, 0, 0], 2) == [0, 50, 0, -9, 0, 100, 0]
}

test "a sample is idle up to exactly that percent of the highest" {
  expect kept([0, 2, 2, 100], 2) == [2, 100]
  expect kept([0, 2, 2, 99], 2) == [0, 2, 2, 99]
  expect kept([-32_768, 6553, 6554, 32_767], 20) == [6553, 6554, 32_767]
  expect kept([0, -5, 0, 1, -32_768, 0], each(0, 20)) == [0, 1, -32_768]
}

test "a curve is left whole if there's no percent, or no sample above zero" {
  expect kept([0, 0, 100, 0, 0], none) == [0, 0, 100, 0, 0]
  expect kept([-9, -9, 0, -9, -9], each(0, 20)) == [-9, -9, 0, -9, -9]
  expect kept([-900, -900, -1, -900, -900], 20).size == 5
}

fn whole(best: Margins, stroke: Margins) -> List<(Int, Int)> {
  path = [Pair { best: 0, stroke: 0 }, Pair { best: 1, stroke: 1 }]
  whole_path(path, best, stroke).map(pair => (pair.best, pair.stroke))
}

test "a path is extended over the margins of either curve, or both" {
  (bare, padded) = (Margins {}, Margins { before: 2, after: 1 })
  expect whole(bare, bare) == [(0, 0), (1, 1)]
  expect whole(bare, padded) == [(0, 0), (0, 1), (0, 2), (1, 3), (1, 4)]
  expect whole(padded, bare) == [(0, 0), (1, 0), (2, 0), (3, 1), (4, 1)]
  expect whole(Margins { before: 1, after: 2 }, padded)
    == [(0, 0), (0, 1), (0, 2), (1, 2), (2, 3), (3, 3), (4, 3), (4, 4)]
}
