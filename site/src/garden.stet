// The sunflower that the page shows.
import ./angles { Angle }
import ./melody
import ./spirals { Family }
import ./sunflower { Sunflower }

const first_melody = melody.parse("A3 C D E G A G E - D C")

pub var flower = Sunflower(first_melody, angles.golden)

// The choice is remembered while its family is away, so turning back brings it back.
var wanted_family: Family = 21

// The family that's traced on the flower.
pub live family = spirals.closest(@flower.families, @wanted_family)

pub fn look_at(chosen: Family) { @wanted_family = chosen }

pub fn turn_to(angle: Angle) {
  if angle != @flower.angle { @flower.turn_to(angle) }
}

pub fn nudge(change: Int) { turn_to(angles.nudged(@flower.angle, change)) }
