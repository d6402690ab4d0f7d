// What the pointer is doing on the flower.
import ./arms { Arm }
import ./band
import ./drawing { head_radius }
import ./garden
import ./seeds { Point }
import ./turning
import ./twist { Twist }

data Hold { pointer: Int, twist: Twist }

var spot: Point? = none
var hold: Hold? = none

pub live is_twisting = @hold is some(hold) and hold.twist.is_drag

pub live seed = if @spot is some(spot) and not @is_twisting {
  garden.flower.seed_near(spot)
} else {
  none
}

// The arm that a click would switch on or off.
pub live arm = if @seed is some(seed) and garden.family is some(family) {
  some(Arm.through(seed, family))
} else {
  none
}

fn spot_of(event: PointerEvent) -> Point {
  Point {
    x: (2.0 * event.x / event.width - 1.0) * head_radius,
    y: (2.0 * event.y / event.height - 1.0) * head_radius,
  }
}

pub fn press(event: PointerEvent) {
  if event.button != 0 or is_another_finger(event) { return }
  turning.enter_draft()
  @spot = spot_of(event)
  @hold = Hold { pointer: event.id, twist: Twist(garden.flower.angle, spot_of(event)) }
}

pub fn move(event: PointerEvent) {
  if is_another_finger(event) { return }
  @spot = spot_of(event)
  if edit @hold is some(hold) { hold.twist.move_to(spot_of(event), garden.flower.angle) }
  if @hold is some(hold) and hold.twist.is_drag { turning.turn_to(hold.twist.angle) }
}

pub fn release(event: PointerEvent) {
  if @hold?.pointer != event.id { return }
  if @arm is some(arm) { band.toggle(arm) }
  @hold = none
}

// A drag that the browser interrupts is undone.
pub fn cancel(event: PointerEvent) {
  if @hold is some(hold) and hold.pointer == event.id {
    if hold.twist.is_drag { turning.turn_to(hold.twist.angle_before) }
    @hold = none
  }
}

// If a menu or another window takes the release, this is all that the page hears of it.
pub fn lose(event: PointerEvent) {
  if @hold?.pointer == event.id and event.target_is_self { @hold = none }
}

pub fn leave() { @spot = none }

fn is_another_finger(event: PointerEvent) -> Bool {
  @hold is some(hold) and hold.pointer != event.id
}
