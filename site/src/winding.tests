test "an arm is straight only if it turns less than 0.1° from seed to seed" {
  nearby: List<Angle> = [143_980, 143_981, 144_000, 144_019, 144_020]
  expect nearby.map(angle => of(5, angle))
    == [:counterclockwise, :straight, :straight, :straight, :clockwise]
}
