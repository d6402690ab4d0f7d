// Which way a family's arms wind. The picture's y points down, so a positive turn is clockwise.
import ./angles { Angle, degree }
import ./spirals { Family }

const full_turn = 360 * degree

// An arm that turns less than this from seed to seed is straight.
const least_turn = degree / 10

pub type Winding = clockwise | counterclockwise | straight

// The nearest number of full turns that the planting makes from one of an arm's seeds to the next.
fn laps(family: Family, angle: Angle) -> Int { (family * angle + full_turn / 2) / full_turn }

// Of all the ways to turn from one seed to the next, the eye follows the shortest.
pub fn of(family: Family, angle: Angle) -> Winding {
  spec ahead = family * angle % 360_000
  claim (result is :clockwise) == (100 <= ahead < 180_000)
  claim (result is :straight) == (ahead < 100 or ahead > 359_900)

  turn = family * angle - laps(family, angle) * full_turn
  if turn.abs() < least_turn {
    :straight
  } else if turn > 0 {
    :clockwise
  } else {
    :counterclockwise
  }
}
