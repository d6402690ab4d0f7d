fn ticks_due(rhythm: Rhythm, arm: Arm) -> List<Int> {
  List.filled_by(50, tick => tick).filter(tick => rhythm.is_due(arm, tick))
}

test "in free rhythm, a seed sounds at the tick of its own number" {
  expect ticks_due(:free, Arm { family: 13, first: 3 }) == [3, 16, 29, 42]
}

test "a family of very few arms is slowed down" {
  expect ticks_due(:free, Arm { family: 5, first: 1 }) == [1, 11, 21, 31, 41]
  expect Rhythm.steady.stride(Arm { family: 1, first: 0 }) == 8
}

test "in steady rhythm, every note is on a half beat" {
  expect ticks_due(:steady, Arm { family: 13, first: 3 }) == [0, 16, 32, 48]
  expect ticks_due(:steady, Arm { family: 21, first: 11 }) == [8, 32]
}

expect seconds_per_tick(120) * 16.0 == 0.5
