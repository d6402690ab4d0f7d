// The controls for the angle.
import ./angles { Landmark }
import ./garden
import ./slider { Slider }
import ./turning
import ./undoing

pub view AnglePanel() {
  live angle = garden.flower.angle

  <section class="panel" aria-labelledby="angle-title">
    <h2 id="angle-title">"Nudge the angle"</h2>
    <p class="hint">
      "Each seed is turned this far from the last. The spirals regroup, but every seed keeps its note."
    </p>
    <div class="nudges">
      <Nudge change={-100} label="−0.1"/>
      <Nudge change={-10} label="−0.01"/>
      <AngleField/>
      <Nudge change={10} label="+0.01"/>
      <Nudge change={100} label="+0.1"/>
    </div>
    <Slider
      setting={:angle}
      aria-label="Sweep the angle"
      aria-valuetext="{angles.typed(@angle)} degrees"
      min={angles.narrowest}
      max={angles.widest}
    />
    <div class="choices" role="group" aria-label="Angles to try">
      for landmark in Landmark.all {
        <button aria-pressed={@angle == landmark.angle} on.click={turning.turn_to(landmark.angle)}>
          {landmark.title}
        </button>
      }
    </div>
    <label>
      <input
        type="checkbox"
        role="switch"
        checked={turning.is_drifting}
        on.change={turning.set_drifting(checked)}
      />
      "Let it drift"
    </label>
  </section>
}

view AngleField() {
  live text = turning.draft else "{angles.typed(garden.flower.angle)}°"

  // Each new angle spoils the browser's undo steps. A new field would have none, but it would lose
  // the focus at Enter.
  var past = undoing.Past()

  fn take_input(input: EventHandle, typed: Text) {
    turning.set_draft(if @past.admit(input, @text, typed) { typed } else { none })
  }

  <input
    aria-label="Angle in degrees"
    inputmode="decimal"
    autocomplete="off"
    value={@text}
    on.input={take_input(event.handle, value)}
    // The browser sends a change when what's been typed is confirmed, as by Shift and Enter.
    on.change={turning.enter_draft()}
    // It sends none for the text that the field began with, even if a drag has turned the flower
    // since. So Enter and leaving the field enter the draft too.
    on.keydown.enter={turning.enter_draft()}
    on.blur={
      turning.enter_draft()
      turning.set_held(false)
    }
    // Tabbing through only holds a drift until the blur. A click or any typing ends it.
    on.focus={turning.set_held(true)}
    on.click={turning.set_drifting(false)}
    on.beforeinput={turning.set_drifting(false)}
  />
}

view Nudge(change: Int, label: Str) {
  live is_at_end = angles.nudged(garden.flower.angle, change) == garden.flower.angle

  <button disabled={@is_at_end} on.click={turning.nudge(change)}>{label}</button>
}
