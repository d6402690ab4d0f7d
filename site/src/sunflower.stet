// A melody that's planted at an angle.
import ./angles { Angle }
import ./melody { Melody }
import ./notes { Note }
import ./seeds { Point, Seed, seed_count }
import ./spans { Span }
import ./spirals { Family }

const pointing_reach = 1.6

pub type Sunflower {
  pub readonly melody: Melody,
  pub readonly angle: Angle,
  pub readonly points: List<Point>,
  pub readonly families: List<Family>,
}
  // The seeds and the families are always those of the present angle.
  claim @points.size == seed_count and identical(@points, seeds.places(@angle))
  claim every arms in 1..seed_count { @families.has(arms) == spirals.is_family(@points, arms) }
  claim every i in 1..@families.size { @families[i - 1] < @families[i] }

pub fn Sunflower.new(take tune: Melody, angle: Angle) -> Sunflower {
  claim result.melody == tune and result.angle == angle

  points = seeds.places(angle)
  Sunflower { melody: tune, angle, families: spirals.families(points), points }
}

// The prover has to see that there's such a thing as a Sunflower, to prove claims about a var of
// one.
pub spec fn any_sunflower() -> Sunflower { Sunflower([Note.rest], angles.golden) }

pub fn Sunflower.note(self, seed: Seed) -> Note { @melody[seed % @melody.size] }

pub fn Sunflower.turn_to(edit self, angle: Angle) {
  claim @angle == angle

  // Changing the angle never changes a seed's note.
  claim every seed: Seed { @note(seed) == old @note(seed) }

  self = Sunflower(@melody, angle)
}

pub fn Sunflower.plant(edit self, take tune: Melody) {
  // The first seeds get the melody, and it then repeats out to the rim.
  claim every seed in 0..tune.size { @note(seed) == tune[seed] }
  claim every seed in tune.size..seed_count { @note(seed) == @note(seed - tune.size) }
  claim @angle == old @angle and @families == old @families

  @melody = tune
}

// The notes along a span, up to its end or to where it's back at the same place in the melody.
pub fn Sunflower.tune_along(self, span: Span) -> List<Note> {
  var tune = span.seeds().map(seed => @note(seed))
  tune.truncate(min(tune.size, @melody.size / @melody.size.gcd(span.arm.family)))
  tune
}

// The seed that someone means by pointing here, or none if they're pointing at a bare patch.
pub fn Sunflower.seed_near(self, spot: Point) -> Seed? {
  var nearest: Seed? = none, least = pointing_reach * pointing_reach
  for seed in 0..seed_count {
    gap = @points[seed].distance_squared(spot)
    if gap < least { (nearest, least) = (seed, gap) }
  }

  nearest
}
