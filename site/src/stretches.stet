// Finds an arm's stretch, which is the part of it that the eye sees as a spiral.
import ./arms { Arm }
import ./spans { Span }
import ./spirals
import ./sunflower { Sunflower }
import ./winding

// Whether the seed that's this many steps out along an arm is a neighbor of the next.
spec fn is_joined(flower: Sunflower, arm: Arm, step: Int) -> Bool {
  seed = arm.first + step * arm.family
  0 <= seed
    and seed + arm.family < 400
    and spirals.is_pair(flower.points, flower.points[seed], flower.points[seed + arm.family])
}

// A run is two or more seeds, each a neighbor of the next.
spec fn is_run(flower: Sunflower, arm: Arm, inner: Int, outer: Int) -> Bool {
  inner < outer and every step in inner..outer { is_joined(flower, arm, step) }
}

pub fn of(flower: Sunflower, arm: Arm) -> Span? {
  claim (result is none) == every step in 0..arm.last_step() { not is_joined(flower, arm, step) }
  claim if result is some(stretch) {
    stretch.arm == arm and is_run(flower, arm, stretch.inner, stretch.outer)
  }

  // No run is longer, and none that's as long is farther in.
  claim if result is some(stretch) {
    every outer in 0..=arm.last_step() {
      every inner in 0..outer {
        if is_run(flower, arm, inner, outer) {
          outer - inner < stretch.outer - stretch.inner
            or (outer - inner == stretch.outer - stretch.inner and inner >= stretch.inner)
        }
      }
    }
  }

  points = flower.points
  var start = 0, inner = 0, outer = 0
  for step in 0..arm.last_step() {
    if not spirals.are_neighbors(points, points[arm.seed_at(step)], points[arm.seed_at(step + 1)]) {
      start = step + 1
    } else if step + 1 - start > outer - inner {
      (inner, outer) = (start, step + 1)
    }
  }

  if inner < outer { Span { arm, inner, outer } } else { none }
}

// The stretch of the next arm clockwise that has one. That's this arm's own, if no other has.
pub fn clockwise_from(flower: Sunflower, arm: Arm) -> Span? {
  claim if result is some(next) {
    next.arm.family == arm.family and of(flower, next.arm) == next
  }

  // No arm that has a stretch is passed over.
  claim every other: Arm {
    if other.family == arm.family and of(flower, other) is not none {
      result is some(next)
        and winding.arms_between(arm, next.arm, flower.angle)
          <= winding.arms_between(arm, other, flower.angle)
    }
  }

  var found = List<Span>()
  for first in 0..arm.family {
    if of(flower, Arm { family: arm.family, first }) is some(stretch) { found.push(stretch) }
  }

  found.min_by(stretch => winding.arms_between(arm, stretch.arm, flower.angle))
}
