test "each seed is turned by the angle from the last, and is farther out" (angle: Angle) {
  points = places(angle)
  for seed in 1..seed_count {
    (last, next) = (points[seed - 1], points[seed])
    turn = (next.y.atan2(next.x) - last.y.atan2(last.x)).to_degrees().floor_mod(360.0)
    expect (turn - F64(angle) / 1000.0).abs() < 0.000001
    expect next.x.hypot(next.y) > last.x.hypot(last.y)
  }
}
