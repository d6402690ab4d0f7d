// Finds the spiral families by measuring. This file sees only where the seeds lie. It isn't told
// the angle, and it knows nothing of Fibonacci numbers.
import ./seeds { Point, seed_count }

// A family is known by its number of arms, which is also how many seeds apart its neighbors are.
pub type Family = Int where 1 <= it < seed_count

// Evenly packed seeds are about 1.9 apart. The eye doesn't follow a line over a much wider gap.
const reach = 2.6

// A few stray pairs aren't a spiral, and the crowded center always has some.
const least_pairs = 12
const least_pairs_per_arm = 2

// Spirals at the rim have many arms and few pairs on each, so this many pairs always make a family.
const ample_pairs = 60

// The spec functions in this file give the rule as README.md does. They share no constant or helper
// with the code, so that a slip in one of those can't change the rule too.
spec fn gap_squared(a: Point, b: Point) -> F64 {
  (a.x - b.x) * (a.x - b.x) + (a.y - b.y) * (a.y - b.y)
}

// Two seeds are neighbors if they're at most 2.6 apart, and no third seed is nearer to both of them
// than they are to each other. So three seeds in a row make two pairs, however tightly they're
// packed.
pub spec fn is_pair(points: [Point], a: Point, b: Point) -> Bool {
  gap = gap_squared(a, b)
  gap <= 2.6 * 2.6
    and not any third in points { gap_squared(third, a) < gap and gap_squared(third, b) < gap }
}

pub fn are_neighbors(points: [Point], a: Point, b: Point) -> Bool {
  claim result == is_pair(points, a, b)

  gap = a.distance_squared(b)
  gap <= reach * reach
    and not points.any(third => third.distance_squared(a) < gap and third.distance_squared(b) < gap)
}

// This counts the pairs of neighbors that were planted `apart` seeds apart.
pub spec fn pairs(points: [Point], apart: Int) -> Int {
  range_list(apart, points.size).count(seed => is_pair(points, points[seed - apart], points[seed]))
}

pub fn count_pairs(points: [Point], apart: Family) -> Int {
  claim result == pairs(points, apart)

  var count = 0
  for seed in apart..points.size {
    if are_neighbors(points, points[seed - apart], points[seed]) { count += 1 }
  }

  count
}

pub spec fn is_family(points: [Point], arms: Int) -> Bool {
  count = pairs(points, arms)
  count >= 12 and (count >= 2 * arms or count >= 60)
}

// Lists the families, from the fewest arms to the most.
pub fn families(points: [Point]) -> List<Family> {
  claim every arms in 1..seed_count { result.has(arms) == is_family(points, arms) }
  claim every i in 1..result.size { result[i - 1] < result[i] }

  var found = List<Family>()
  for arms in 1..seed_count {
    needed = (least_pairs_per_arm * arms).clamp(least_pairs, ample_pairs)
    if count_pairs(points, arms) >= needed { found.push(arms) }
  }

  found
}

// The family that stands in for `wanted`, which the angle may have taken away.
pub fn closest(found: [Family], wanted: Family) -> Family? {
  claim (result is none) == found.is_empty()
  claim if result is some(family) { found.has(family) }
  claim if found.has(wanted) { result == wanted }
  claim if result is some(family) {
    every other in found { (family - wanted).abs() <= (other - wanted).abs() }
  }

  found.min_by(family => (family - wanted).abs())
}
