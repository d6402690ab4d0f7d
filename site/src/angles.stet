// The angle by which each seed is turned from the last.

pub const degree = 1000

// An angle counts thousandths of a degree, so a nudge and its opposite cancel exactly. It stops at
// a half turn, since a wider angle only gives the mirror image of a narrower one.
pub type Angle = Int where narrowest <= it <= widest

pub const narrowest = 1 * degree
pub const widest = 180 * degree
pub const golden: Angle = 137_508

// Adds to an angle, and stops at either end of its range.
pub fn nudged(angle: Angle, change: Int) -> Angle { (angle + change).clamp(narrowest, widest) }

pub fn degrees(angle: Angle) -> F64 { F64(angle) / F64(degree) }

pub fn typed(angle: Angle) -> Text { "{angle / degree}.{(angle % degree).zero_pad(3)}" }

// Reads a number of degrees, such as "137.5", "137,5" or "144°".
pub fn parse(text: Str) -> Angle? {
  number = try text.replace("°", "").replace(",", ".").trim().to_float()
  Angle.of(try (number * F64(degree)).round().to_int())
}

// These are worth a visit. The first three all turn up in real plants.
pub table Landmark | title: Str | angle: Angle {
  golden           | "Golden"   | 137_508
  lucas            | "Lucas"    | 99_502
  rare             | "Rare"     | 151_136
  whirl            | "Whirl"    | 137_000
  spokes           | "Spokes"   | 138_462
}
