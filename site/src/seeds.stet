// Where the seeds lie. Lengths are in units that give each seed an area of π.
import ./angles { Angle }

pub const seed_count = 400

// Seeds are numbered in the order that they're planted, from the center outward. The page shows
// these numbers plus one.
pub type Seed = Int where 0 <= it < seed_count

pub data Point { x: F64, y: F64 }

pub fn Point.distance_squared(self, other: Point) -> F64 {
  (dx, dy) = (@x - other.x, @y - other.y)
  dx * dx + dy * dy
}

// This is Vogel's model of a sunflower. A fractional seed gives a distance between two real ones.
pub fn distance_from_center(seed: F64) -> F64 { (seed + 0.5).sqrt() }

pub fn polar(distance: F64, degrees: F64) -> Point {
  turn = degrees.floor_mod(360.0).to_radians()
  Point { x: distance * turn.cos(), y: distance * turn.sin() }
}

pub fn place(seed: Int, angle: Angle) -> Point {
  polar(distance_from_center(F64(seed)), F64(seed) * angles.degrees(angle))
}

// Seed n lies √(n + ½) from the center, and n angles round. This shares nothing with the code.
spec fn is_in_place(point: Point, seed: Int, angle: Angle) -> Bool {
  distance = (F64(seed) + 0.5).sqrt()
  turn = (F64(seed) * (F64(angle) / 1000.0)).floor_mod(360.0).to_radians()
  identical(point, Point { x: distance * turn.cos(), y: distance * turn.sin() })
}

pub fn places(angle: Angle) -> List<Point> {
  claim result.size == 400
  claim every seed in 0..seed_count { is_in_place(result[seed], seed, angle) }

  List.filled_by(seed_count, seed => place(seed, angle))
}
