// Changes the angle, by hand or by drifting. This is kept out of garden.stet, so that its only way
// to change the flower is by calling a function there.
import widgets/toasts
import ./angles { Angle }
import ./garden
import ./seeds { Seed }
import ./sunflower { Sunflower }

pub var is_drifting = false

// This is what has been typed in the angle's field, until it's entered.
pub var draft: Text? = none

// A drift waits while the angle's field has the focus, or nobody could type there.
var is_held = false

// Whoever sets the angle by hand wants it to stay there.
pub fn turn_to(angle: Angle) {
  claim garden.flower.angle == angle and not @is_drifting
  claim every seed: Seed { garden.flower.note(seed) == (old garden.flower).note(seed) }

  // Nothing is left in the field that could undo this later.
  claim @draft is none

  @draft = none
  @is_drifting = false
  garden.set_angle(angle)
}

pub fn nudge(change: Int) {
  claim every seed: Seed { garden.flower.note(seed) == (old garden.flower).note(seed) }

  turn_to(angles.nudged(garden.flower.angle, change))
}

pub fn set_draft(take text: Text?) { @draft = text }

// Leaving the field calls this, but a finger can drag the flower or the slider without leaving it.
pub fn enter_draft() {
  text = @draft.take() else return
  match angles.parse(text) {
    some(angle) => turn_to(angle)
    none => toasts.show("Enter an angle from 1° to 180°.", kind: :warning)
  }
}

pub fn set_drifting(is_on: Bool) { @is_drifting = is_on }

pub fn set_held(is_on: Bool) { @is_held = is_on }

// The angle creeps by a tenth of a degree in five seconds, and turns back at either end.
task drift {
  run while @is_drifting

  // Any new flower comes by way of creep, whose claim covers it.
  claim never uses Sunflower.new except [creep]

  var step = 1
  loop {
    await sleep(50ms)
    if not @is_held { creep(edit step) }
  }
}

fn creep(edit step: Int) {
  claim every seed: Seed { garden.flower.note(seed) == (old garden.flower).note(seed) }

  if Angle.of(garden.flower.angle + step) is none { step = -step }
  garden.set_angle(angles.nudged(garden.flower.angle, step))
}
