// The sunflower that the page shows.
import ./angles { Angle }
import ./melody { Melody, Preset }
import ./seeds { Seed }
import ./spirals { Family }
import ./sunflower { Sunflower }

const first_melody = melody.parse(Preset.meadow.notes)

// Only set_angle and plant change this, and the claims in app.stet rely on that.
pub var flower = first_flower()

// The choice is remembered while its family is away, so turning back brings it back.
var wanted_family: Family = 21

// The family that's traced on the flower.
pub live family = spirals.closest(@flower.families, @wanted_family)

fn first_flower() -> Sunflower { Sunflower(first_melody, angles.golden) }

pub fn look_at(chosen: Family) { @wanted_family = chosen }

pub fn set_angle(angle: Angle) {
  claim @flower.angle == angle

  // Changing the angle never changes a seed's note.
  claim every seed: Seed { @flower.note(seed) == (old @flower).note(seed) }

  if angle != @flower.angle { @flower.turn_to(angle) }
}

pub fn plant(take tune: Melody) { @flower.plant(tune) }
