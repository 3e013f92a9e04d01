import random
import ../tests/odd_curves

fn scaled(curve: Curve, points: PointCount, scale: F64) -> List<Notch> {
  var notches = List<Notch>()
  scale_into(edit notches, curve, points, scale)
  notches
}

test "scaling rounds as `round` does" {
  forces = [0.0, 0.49999999999999994, 0.5, 1.5, 2.4999999999999996, 2.5, 9999.5, 10_000.4].map(
    force => force * each(1.0, -1.0)
  )
  padded = forces + List.filled(100 + padding - forces.size, 0.0)
  curve = Curve {
    forces: padded,
    height: 10_000.4,
    peak: 10_000.4,
    held: 10_000.4,
    rough_total: 0.0,
    is_whole: false,
  }

  expect scaled(curve, 100, 1.0)[margin..margin + forces.size].map(notch => F64(notch))
    == forces.map(force => force.round())
}

test "no strength makes the unwarped path cheaper than its bound" (seed: u32) {
  var rng = random.new(seed)
  odd = odd_curves.any_case(150, edit rng)
  var room = grid.Room {}
  room.fill(odd.best, odd.stroke)
  curves = room.grid(odd.best, odd.stroke)
  best_scale = shape_height / curves.best.height
  stroke_scale = shape_height / max(1.0, curves.stroke.height)
  end = margin + curves.points.round_up(bound.lanes)
  least = bound.least_unwarped_cost(
    scaled(curves.best, curves.points, best_scale)[margin..end],
    scaled(curves.stroke, curves.points, stroke_scale)[margin..end],
  )

  // The cost is least at a multiplier of 0, or at one that makes the curves meet at some point.
  (best, stroke) = (curves.best.forces, curves.stroke.forces)
  for at in 0..=curves.points {
    multiplier = if stroke[at] * best[at] > 0.0 { best[at] / stroke[at] } else { 0.0 }
    var cost = 0.0
    for point in 0..curves.points { cost += (multiplier * stroke[point] - best[point]).abs() }
    expect F64(least) <= best_scale * cost
  }
}
