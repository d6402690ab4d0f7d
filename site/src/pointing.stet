// What the pointer is doing on the flower.
import ./arms { Arm }
import ./band
import ./drawing { head_radius }
import ./garden
import ./seeds { Point }

var spot: Point? = none

pub live seed = if @spot is some(spot) { garden.flower.seed_near(spot) } else { none }

// The arm that a click would switch on or off.
pub live arm = if @seed is some(seed) and garden.family is some(family) {
  some(Arm.through(seed, family))
} else {
  none
}

fn spot_of(event: PointerEvent) -> Point {
  Point {
    x: (2.0 * event.x / event.width - 1.0) * head_radius,
    y: (2.0 * event.y / event.height - 1.0) * head_radius,
  }
}

pub fn move(event: PointerEvent) { @spot = spot_of(event) }

pub fn leave() { @spot = none }

pub fn click(event: PointerEvent) {
  @spot = spot_of(event)
  if @arm is some(arm) { band.toggle(arm) }
}
