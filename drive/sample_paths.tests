test "each point of a path goes to its nearest sample" {
  level = List.filled(101, i16(0))
  (even, _) = runs.cheapest(level, level, 1)
  expect unwarped_sample_path(101, 3, 5) == sample_path(even, 101, 3, 5)
  expect sample_path(even, 101, 3, 5).map(pair => (pair.best, pair.stroke))
    == [(0, 0), (0, 1), (1, 1), (1, 2), (1, 3), (2, 3), (2, 4)]
}

test "the nearest sample is the one that division gives" (size: SampleCount, points: PointCount) {
  (samples, intervals) = (min(size, points), points - 1)
  spacing = Spacing(samples, points)
  for point in 0..points {
    expect spacing.position(point) >> 32 == (point * (samples - 1) + intervals / 2) / intervals
  }
}
