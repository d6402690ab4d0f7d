// The picture of the sunflower.
import ./angles
import ./band
import ./playheads { Playheads }
import ./pointing
import ./trails { Trails }
import ./drawing { head_radius }
import ./garden
import ./petals { Petals }
import ./seeds { seed_count }

const width = 2.0 * head_radius

pub view Picture() {
  <div class="picture">
    <Petals/>
    <svg
      class="head"
      viewBox="{-head_radius} {-head_radius} {width} {width}"
      role="img"
      aria-label="A sunflower of {seed_count} seeds, each colored by its note"
      class.over-seed={pointing.arm is not none}
      class.twisting={pointing.is_twisting}
      on.pointerdown={pointing.press(event)}
      on.pointermove={pointing.move(event)}
      on.pointerup={pointing.release(event)}
      on.pointercancel={pointing.cancel(event)}
      on.lostpointercapture={pointing.lose(event)}
      on.pointerleave={pointing.leave()}
    >
      <Seeds/>
      if garden.family is some(family) {
        <path class="neighbors" d={drawing.neighbor_lines(garden.flower.points, family)}/>
      }
      <Trails/>
    </svg>
    // What moves has a layer of its own, so that the seeds aren't repainted at each frame.
    <svg class="moving" viewBox="{-head_radius} {-head_radius} {width} {width}" aria-hidden="true">
      <Playheads/>
    </svg>
  </div>
}

// The seeds of each note share one path. An element for each seed made turning too slow.
view Seeds() {
  for place, note in garden.flower.melody key place {
    <path
      class="seeds shaded"
      class.rest={note is :rest}
      style.--shade={drawing.shade(note, garden.flower.melody)}
      d={drawing.discs(garden.flower, place)}
      data-note={note.title()}
    />
  }
}

pub view Caption() {
  <p class="caption hint">
    if pointing.seed is some(seed) and pointing.arm is some(arm) {
      verb = if band.seat_on(arm) is none { "add" } else { "remove" }
      "Seed {seed + 1} is {garden.flower.note(seed).title()}. Click to {verb} {arm.title()}."
    } else if pointing.is_twisting {
      counts = garden.flower.families.map(family => "{family}").join(", ")
      "{angles.typed(garden.flower.angle)}° gives families of {counts}."
    } else {
      "Pick a seed for its arm, or drag it to change the angle."
    }
  </p>
}
