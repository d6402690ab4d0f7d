// Which way a family's arms wind, and their order round the flower. The picture's y points down, so
// a positive turn is clockwise.
import ./angles { Angle, degree }
import ./arms { Arm }
import ./spirals { Family }

const full_turn = 360 * degree

// An arm that turns less than this from seed to seed is straight.
const least_turn = degree / 10

pub type Winding = clockwise | counterclockwise | straight

// The nearest number of full turns that the planting makes from one of an arm's seeds to the next.
fn laps(family: Family, angle: Angle) -> Int { (family * angle + full_turn / 2) / full_turn }

// Of all the ways to turn from one seed to the next, the eye follows the shortest.
pub fn of(family: Family, angle: Angle) -> Winding {
  spec ahead = family * angle % 360_000
  claim (result is :clockwise) == (100 <= ahead < 180_000)
  claim (result is :straight) == (ahead < 100 or ahead > 359_900)

  turn = family * angle - laps(family, angle) * full_turn
  if turn.abs() < least_turn {
    :straight
  } else if turn > 0 {
    :clockwise
  } else {
    :counterclockwise
  }
}

// How many of their family's arms are passed, going clockwise round the rim from one to the other.
// From an arm to itself, that's all of the others.
//
// A family's curves are one shape, evenly spaced. In `family` seeds the planting crosses each of
// them `laps` times, so each seed is `laps` curves clockwise of the one before.
pub fn arms_between(from: Arm, to: Arm, angle: Angle) -> Int {
  ((to.first - from.first) * laps(from.family, angle) - 1).floor_mod(from.family)
}
