test "scaling rounds as `round` does" {
  forces = [0.0, 0.49999999999999994, 0.5, 1.5, 2.4999999999999996, 2.5, 9999.5, 10_000.4].map(
    force => force * each(1.0, -1.0)
  )
  curve = Curve {
    forces: forces + List.filled(100 + padding - forces.size, 0.0),
    height: 10_000.4,
    rough_total: 0.0,
    is_whole: false,
  }

  expect scaled(curve, 100, 1.0)[margin..margin + forces.size].map(level => F64(level))
    == forces.map(force => force.round())
}
