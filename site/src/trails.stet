// The arms, as they're drawn over the seeds.
import ./arms { Arm }
import ./band
import ./drawing
import ./garden
import ./lights
import ./pointing
import ./seeds { Seed }
import ./spans { Span }

// The curves all come first, so that none is drawn across another arm's notes.
pub view Trails() {
  for part in band.parts {
    phrase = lights.phrase_of(part) else continue
    <path
      class="curve"
      style.--seat={part.seat.color}
      d={drawing.curve(phrase, garden.flower.angle)}
    />
  }
  for part in band.parts {
    phrase = lights.phrase_of(part) else continue
    <g class="trail" style.--seat={part.seat.color} data-arm={part.arm.title()}>
      <Beads span={phrase}/>
    </g>
  }
  if pointing.arm is some(arm) {
    <g class="preview">
      <path class="curve" d={drawing.curve(Span.whole(arm), garden.flower.angle)}/>
      <Beads span={Span.whole(arm)}/>
    </g>
  }
}

view Beads(span: Span) {
  for seed in span.seeds() { <Bead seed={seed}/> }
}

view Bead(seed: Seed) {
  live note = garden.flower.note(seed)
  live point = garden.flower.points[seed]

  // A bead is drawn large and scaled down, since browsers round tiny font sizes.
  live scale = drawing.seed_radius(garden.flower, seed) / 10.0

  <g
    class="bead"
    class.rest={@note is :rest}
    transform="translate({drawing.coordinates(@point)}) scale({@scale})"
  >
    <circle r="10.5"/>
    <text y="4.3">{@note.symbol()}</text>
  </g>
}
