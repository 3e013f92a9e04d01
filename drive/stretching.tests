import random
import ../tests/plain_compare

fn forces_of(samples: [i16], points: PointCount) -> List<F64> {
  var room = List<F64>()
  stretch(samples, points, edit room)
  room
}

test "stretching keeps the samples, and joins them with straight lines" {
  expect forces_of([7], 100)[..100] == List.filled(100, 7.0)
  expect forces_of([0, 50, -50], 101)[..101]
    == List.filled_by(101, point => F64(if point <= 50 { point } else { 150 - 2 * point }))
}

test "a curve that already has enough samples isn't changed" {
  samples = List.filled_by(137, i => i16(i * i % 1000))
  var room = grid.Room {}
  room.fill(samples, samples[..20])
  expect room.best[..137] == samples.map(force => F64(force))
}

test "stretching rounds just as division does" (size: SampleCount, points: PointCount, seed: u32) {
  var rng = random.new(seed)
  samples = List.filled_by(min(size, points), _ => i16(rng.between(-32_768, 32_767)))
  expect forces_of(samples, points)
    == plain_compare.stretch(samples, points) + List.filled(padding, 0.0)
}
