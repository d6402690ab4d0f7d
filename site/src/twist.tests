fn dragged(angle: Angle, distance: F64, bearings: [F64]) -> Twist {
  var twist = Twist(angle, seeds.polar(distance, 0.0))
  for bearing in bearings { twist.move_to(seeds.polar(distance, bearing), twist.angle) }
  twist
}

test "taking the hundredth seed a quarter turn changes the angle by a hundredth of that" {
  expect dragged(137_000, 10.0, [90.0]).angle == 137_900
  expect dragged(137_000, 10.0, [-90.0]).angle == 136_100
}

test "a drag can go round more than once" {
  expect dragged(137_000, 20.0, [120.0, 240.0, 0.0, 40.0]).angle == 138_000
}

test "a drag near the center is geared down, and none leaves the angle's range" {
  expect dragged(137_000, 1.0, [80.0]).angle == 139_000
  expect dragged(179_900, 10.0, [90.0]).angle == angles.widest
}

test "a drag that has gone past the end of the range has to come back before the angle does" {
  expect dragged(179_900, 10.0, [90.0, 20.0]).angle == angles.widest
  expect dragged(179_900, 10.0, [90.0, 5.0]).angle == 179_950
}

test "a wobble is a click, but a drag that comes back is still a drag" {
  expect not dragged(137_000, 10.0, [2.0]).is_drag
  expect dragged(137_000, 10.0, [30.0, 0.0]).is_drag
}
