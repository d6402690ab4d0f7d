// Finds an arm's stretch, which is the part of it that the eye sees as a spiral.
import ./arms { Arm }
import ./seeds { Seed }
import ./spans { Span }
import ./spirals { Family }
import ./sunflower { Sunflower }
import ./winding

// Whether the seed that's this many steps out along an arm is a neighbor of the next.
spec fn is_joined(flower: Sunflower, arm: Arm, step: Int) -> Bool {
  seed = arm.first + step * arm.family
  0 <= seed
    and seed + arm.family < 400
    and spirals.is_pair(flower.points, flower.points[seed], flower.points[seed + arm.family])
}

// A run is two or more seeds, each a neighbor of the next.
spec fn is_run(flower: Sunflower, arm: Arm, inner: Int, outer: Int) -> Bool {
  inner < outer and every step in inner..outer { is_joined(flower, arm, step) }
}

// As far out as the step `end`, no run is longer than this one, and none that's as long is farther
// in.
spec fn is_unbeaten(flower: Sunflower, arm: Arm, inner: Int, outer: Int, end: Int) -> Bool {
  every to in 0..=end {
    every from in 0..to {
      if is_run(flower, arm, from, to) {
        to - from < outer - inner or (to - from == outer - inner and from >= inner)
      }
    }
  }
}

pub fn of(flower: Sunflower, arm: Arm) -> Span? {
  claim (result is none) == every step in 0..arm.last_step() { not is_joined(flower, arm, step) }
  claim if result is some(stretch) {
    stretch.arm == arm and is_run(flower, arm, stretch.inner, stretch.outer)
  }

  claim if result is some(stretch) {
    is_unbeaten(flower, arm, stretch.inner, stretch.outer, arm.last_step())
  }

  points = flower.points
  var start = 0, inner = 0, outer = 0
  for step in 0..arm.last_step() {
    // The run that has got this far began at `start`.
    invariant 0 <= start <= step and 0 <= inner <= outer <= step and step - start <= outer - inner
    invariant start == 0 or not is_joined(flower, arm, start - 1)
    invariant every earlier in start..step { is_joined(flower, arm, earlier) }

    // The best run so far, if there's been one, goes from `inner` to `outer`.
    invariant inner == outer or is_run(flower, arm, inner, outer)
    invariant is_unbeaten(flower, arm, inner, outer, step)

    if not spirals.are_neighbors(points, points[arm.seed_at(step)], points[arm.seed_at(step + 1)]) {
      start = step + 1
    } else if step + 1 - start > outer - inner {
      (inner, outer) = (start, step + 1)
    }
  }

  if inner < outer { Span { arm, inner, outer } } else { none }
}

// The stretch of the next arm clockwise that has one. That's this arm's own, if no other has.
pub fn clockwise_from(flower: Sunflower, arm: Arm) -> Span? {
  claim if result is some(next) {
    next.arm.family == arm.family and of(flower, next.arm) == next
  }

  // No arm that has a stretch is passed over.
  claim every other: Arm {
    if other.family == arm.family and of(flower, other) is not none {
      result is some(next)
        and winding.arms_between(arm, next.arm, flower.angle)
          <= winding.arms_between(arm, other, flower.angle)
    }
  }

  var found = List<Span>()
  for first in 0..arm.family {
    invariant every other: Arm {
      if other.family == arm.family and other.first < first and of(flower, other) is some(stretch) {
        found.has(stretch)
      }
    }

    if of(flower, Arm { family: arm.family, first }) is some(stretch) { found.push(stretch) }
  }

  found.min_by(stretch => winding.arms_between(arm, stretch.arm, flower.angle))
}

// A family is found by its pairs of neighbors, and any one of those gives its arm a stretch.
pub proof fn every_family_has_a_stretch(flower: Sunflower, family: Family) {
  require flower.families.has(family)
  claim any arm: Arm { arm.family == family and of(flower, arm) is not none }

  points = flower.points
  prove spirals.pairs(points, family) > 0
  prove any seed in family..400 { spirals.is_pair(points, points[seed - family], points[seed]) }
  prove every seed in family..400 {
    if spirals.is_pair(points, points[seed - family], points[seed]) {
      arm = Arm.through(seed - family, family)
      is_joined(flower, arm, (seed - family) / family) and of(flower, arm) is not none
    }
  }
}

pub proof fn each_step_joins_neighbors(flower: Sunflower, stretch: Span, seed: Seed, next: Seed) {
  require of(flower, stretch.arm) == stretch and stretch.after(seed) == next
  claim spirals.is_pair(flower.points, flower.points[seed], flower.points[next])

  (arm, step) = (stretch.arm, seed / stretch.arm.family)
  prove is_joined(flower, arm, step)
}
