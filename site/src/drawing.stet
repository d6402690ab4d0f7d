// The sizes, shades and curves of the picture.
import ./angles { Angle }
import ./arms { Arm }
import ./notes { Note }
import ./seeds { Point, Seed }
import ./spans { Span }
import ./spirals { Family }
import ./sunflower { Sunflower }

// The flower's head, with a little room round the outermost seeds.
pub const head_radius = 21.2

// Where a note stands among a melody's pitches, from 0 for the lowest to 1 for the highest. The
// style sheet turns that into a color. Ranks keep close pitches as distinct as far ones.
pub fn shade(note: Note, tune: [Note]) -> F64 {
  pitch = note.pitch() else return 0.0
  var lower = 0, higher = 0
  for other in Set.of(tune.filter_map(it => it.pitch())) {
    if other < pitch { lower += 1 }
    if other > pitch { higher += 1 }
  }

  if lower + higher == 0 { 0.5 } else { (F64(lower) / F64(lower + higher)).round_to(3) }
}

// A seed is drawn smaller where its neighbors crowd it.
pub fn seed_radius(flower: Sunflower, seed: Seed) -> F64 {
  var least = F64.infinity()
  for family in flower.families {
    for other in [seed - family, seed + family] {
      point = flower.points.get(other) else continue
      least = min(least, point.distance_squared(flower.points[seed]))
    }
  }

  (least.sqrt() * 0.46).clamp(0.36, 0.76).round_to(2)
}

pub fn coordinates(point: Point) -> Text { "{point.x.round_to(2)} {point.y.round_to(2)}" }

// An SVG path with a disc for each seed that has the note at this place in the melody.
pub fn discs(flower: Sunflower, place: Int) -> Text {
  var path = ""
  for seed in place..seeds.seed_count by flower.melody.size {
    radius = seed_radius(flower, seed)
    path.add("M{coordinates(flower.points[seed])}m{-radius} 0")
    path.add("a{radius} {radius} 0 0 0 {2.0 * radius} 0a{radius} {radius} 0 0 0 {-2.0 * radius} 0")
  }

  path
}

// An SVG path with a line for each pair of neighbors that counted toward a family.
pub fn neighbor_lines(points: [Point], family: Family) -> Text {
  var path = ""
  for seed in family..points.size {
    (inner, outer) = (points[seed - family], points[seed])
    if spirals.are_neighbors(points, inner, outer) {
      path.add("M{coordinates(inner)}L{coordinates(outer)}")
    }
  }

  path
}

// A point on the smooth spiral through an arm's seeds, `steps` seeds out from its first.
pub fn along(arm: Arm, angle: Angle, steps: F64) -> Point {
  // Of all the ways to turn from one seed to the next, the eye follows the shortest.
  turn = (F64(arm.family) * angles.degrees(angle) + 180.0).floor_mod(360.0) - 180.0
  distance = seeds.distance_from_center(F64(arm.first) + steps * F64(arm.family))
  seeds.polar(distance, F64(arm.first) * angles.degrees(angle) + steps * turn)
}

const lines_per_step = 4

// An SVG path along a span, from its first seed to its last.
pub fn curve(span: Span, angle: Angle) -> Text {
  lines = (span.outer - span.inner) * lines_per_step
  corners = List.filled_by(lines + 1, i => {
    along(span.arm, angle, F64(span.inner) + F64(i) / F64(lines_per_step))
  })

  "M{corners.map(coordinates).join("L")}"
}
