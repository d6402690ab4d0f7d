import ./angles { Angle, Landmark }
import ./reckoning { reckoned_families }
import ./seeds

fn families_at(angle: Angle) -> List<Family> { families(seeds.places(angle)) }

test "the golden angle gives Fibonacci numbers, and the Lucas angle gives Lucas numbers" {
  expect families_at(angles.golden) == [8, 13, 21, 34, 55]
  expect families_at(99_502) == [7, 11, 18, 29, 47]
}

// The figures in the next three tests were worked out by a separate program.
test "a small nudge regroups the spirals" {
  expect families_at(137_608) == [8, 13, 21, 34]
  expect families_at(137_408) == [8, 13, 21, 34, 55]
  expect families_at(137_308) == [8, 13, 21, 76]
  expect families_at(138_000) == [5, 8, 13, 47, 60]
  expect families_at(136_508) == [8, 29]
}

test "a family that depends on the reach is found only within 2.6" {
  expect families_at(155_200) == [7, 51, 58]  // A reach of 2.59 would lose 51.
  expect families_at(136_600) == [8, 29]      // 2.61 would add 21.
  expect families_at(137_300) == [8, 13, 21]  // 2.9 would add 76.
}

test "the pairs of neighbors are counted" {
  points = seeds.places(angles.golden)
  aparts: List<Family> = [5, 8, 13, 21, 26, 34, 55]
  expect aparts.map(apart => count_pairs(points, apart)) == [8, 22, 60, 163, 0, 298, 158]
}

test "short spirals at the rim count" {
  expect families_at(137_965) == [5, 8, 13, 47, 60]
  expect families_at(85_400) == [4, 17, 21, 38, 59]
  expect families_at(148_000) == [5, 17, 73]
  expect families_at(152_800) == [7, 33, 40]
}

test "60 pairs are always enough, and 59 aren't" {
  expect count_pairs(seeds.places(137_396), 34) == 59
  expect families_at(137_396) == [8, 13, 21, 55]
  expect count_pairs(seeds.places(137_397), 34) == 60
  expect families_at(137_397) == [8, 13, 21, 34, 55]
}

test "a smaller family needs two pairs for each arm" {
  expect count_pairs(seeds.places(137_625), 21) == 47
  expect families_at(137_625) == [8, 13, 21, 34]
  expect count_pairs(seeds.places(137_626), 21) == 41
  expect families_at(137_626) == [8, 13, 34]
}

test "the other landmarks each have their own families" {
  expect families_at(Landmark.rare.angle) == [7, 12, 19, 31, 50]
  expect families_at(Landmark.whirl.angle) == [8, 21]
  expect families_at(Landmark.spokes.angle) == [5, 13]
}

test "at any angle, the families are those of a plain model" (angle: Angle) {
  set_time_limit(120s)
  expect families_at(angle).map(family => Int(family)) == reckoned_families(F64(angle) / 1000.0)
}

test "a third seed parts two neighbors only if it's strictly nearer to both" {
  (a, b) = (Point { x: 0.0, y: 0.0 }, Point { x: 2.5, y: 0.0 })
  expect are_neighbors([a, b, Point { x: 2.0, y: 1.5 }], a, b)  // It's exactly 2.5 from a.
  expect not are_neighbors([a, b, Point { x: 2.0, y: 1.49 }], a, b)
}

test "a whole fraction of a turn gives spokes, and not their multiples" {
  expect families_at(144_000) == [5]
  expect families_at(120_000) == [3]
  expect families_at(angles.widest) == [2]
}

test "the narrowest angle gives a single coil" { expect families_at(angles.narrowest) == [1] }

test "the measuring works on seeds that aren't in a sunflower at all" {
  rows_of_seven = List.filled_by(70, i => Point { x: F64(i % 7), y: F64(i / 7) * 1.1 })
  expect families(rows_of_seven) == [1, 7]
  expect families([]) == []
}

test "at any angle, most seeds' nearest neighbors are along a family that was found" (
  angle: Angle,
) {
  set_time_limit(120s)
  points = seeds.places(angle)
  found = families(points)
  var explained = 0
  for seed in 0..seed_count {
    apart = (nearest_to(points, seed) - seed).abs()
    if found.any(family => family == apart) { explained += 1 }
  }

  expect explained > seed_count / 2
}

fn nearest_to(points: [Point], seed: Int) -> Int {
  var nearest = seed, least = F64.infinity()
  for other, point in points {
    gap = point.distance_squared(points[seed])
    if other != seed and gap < least { (nearest, least) = (other, gap) }
  }

  nearest
}

test "the closest family stands in for one that has gone, and a tie goes to fewer arms" {
  expect closest([7, 11, 18, 29, 47], 34) == 29
  expect closest([8, 29], 21) == 29
  expect closest([5, 11], 8) == 5
}
