import ./melody

test "shades go by rank, from the lowest pitch to the highest" {
  tune = melody.parse("E C6 C E -")
  expect tune.map(note => shade(note, tune)) == [0.5, 1.0, 0.0, 0.5, 0.0]
  expect shade(tune[0], tune[..1]) == 0.5
}

test "seeds shrink where they're crowded into spokes" {
  tune = melody.parse("C")
  expect seed_radius(Sunflower(tune, angles.golden), 300) == 0.76
  expect seed_radius(Sunflower(tune, 144_000), 300) == 0.36
}

test "an arm's curve passes through each of its seeds" (arm: Arm, angle: Angle) {
  for step, seed in arm.seeds() {
    expect along(arm, angle, F64(step)).distance_squared(seeds.place(seed, angle)) < 0.000001
  }
}

test "a spoke's curve stays straight between its seeds" {
  expect along(Arm { family: 5, first: 0 }, 144_000, 10.5).y.abs() < 0.000001
}
