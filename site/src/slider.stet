// A slider that scrolling doesn't move. The browser's own jumps to a finger as soon as that lands,
// before anyone knows whether it has come to scroll.
import ./garden
import ./playback
import ./turning

// A slider is given one of these, and no handler. The compiler can't tell one view's handlers from
// another's, so it would think that the melody's piano keys might change the angle.
pub type Setting = angle | tempo

fn position(setting: Setting) -> Int {
  match setting {
    :angle => garden.flower.angle
    :tempo => playback.tempo
  }
}

fn slide(setting: Setting, to: Int) {
  match setting {
    :angle => {
      turning.enter_draft()
      turning.turn_to(to)
    }
    :tempo => playback.set_tempo(to)
  }
}

// In pixels. A browser has chosen whether to scroll by the time that a finger has gone this far.
const slack = 16.0

// A finger that hasn't tapped or dragged, and where the browser would have put the slider for it.
data Touch { pointer: Int, x: F64, y: F64, wanted: Int? = none }

// How far it has gone sideways, and how far up or down. That's none for another finger's event.
fn Touch.travel(self, event: PointerEvent) -> (F64, F64)? {
  if event.id != @pointer { return none }
  ((event.client_x - @x).abs(), (event.client_y - @y).abs())
}

pub view Slider(setting: Setting, ...input) {
  var touch: Touch? = none

  fn land(event: PointerEvent) {
    @touch = if event.touch or event.pen {
      Touch { pointer: event.id, x: event.client_x, y: event.client_y }
    } else {
      none
    }
  }

  fn take_input(wanted: Int) {
    if edit @touch is some(touch) { touch.wanted = wanted } else { slide(setting, wanted) }
  }

  fn move(event: PointerEvent) {
    (sideways, upright) = @touch?.travel(event) else return
    if sideways > max(slack, upright) { let_through() }
  }

  fn lift(event: PointerEvent) {
    (_, upright) = @touch?.travel(event) else return
    if upright <= slack { let_through() } else { @touch = none }
  }

  fn let_through() {
    if @touch.take()?.wanted is some(wanted) { slide(setting, wanted) }
  }

  // A finger that scrolls sends no pointerup, and may go on moving the slider until its touchend.
  <input
    ...
    type="range"
    value={position(setting)}
    on.input={take_input(value)}
    on.pointerdown={land(event)}
    on.pointermove={move(event)}
    on.pointerup={lift(event)}
    on.touchend={@touch = none}
    on.touchcancel={@touch = none}
  />
}
