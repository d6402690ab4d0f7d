// The playheads, and the glow of the seeds that they've plucked.
import ./band
import ./drawing
import ./garden
import ./lights { Flash }
import ./spans { Span }

pub view Playheads() {
  for flash in lights.glowing key "{flash.pluck.part.seat.name} {flash.at}" {
    <Glow flash={flash}/>
  }
  for part in band.parts {
    if lights.phrase_of(part) is some(phrase)
        and lights.last_heard_in(part, phrase) is some(flash) {
      <Playhead flash={flash} phrase={phrase}/>
    }
  }
}

view Glow(flash: Flash) {
  live age = (lights.now - flash.at) / lights.glow_seconds
  live point = garden.flower.points[flash.pluck.seed]

  <g
    class="glow"
    style.--seat={flash.pluck.part.seat.color}
    opacity={(1.0 - @age).powi(2)}
    transform="translate({drawing.coordinates(@point)})"
  >
    <circle class="ripple" r={0.9 + 2.4 * @age.sqrt()}/>
    <circle class="core" r="0.85"/>
  </g>
}

// A playhead glides along its phrase, and reaches each seed as that's plucked. It rests on the
// last.
view Playhead(flash: Flash, phrase: Span) {
  live next = phrase.after(flash.pluck.seed)
  live glide = if @next is none { 0.0 } else { min(1.0, (lights.now - flash.at) / flash.seconds) }
  live steps = F64(phrase.arm.step_of(flash.pluck.seed)) + @glide
  live point = drawing.along(phrase.arm, garden.flower.angle, @steps)

  // In a pause it comes to rest over its next seed, which mustn't seem to have another's note.
  live note = if @next is some(seed) and lights.now >= flash.at + flash.seconds {
    garden.flower.note(seed)
  } else {
    garden.flower.note(flash.pluck.seed)
  }

  <g
    class="playhead"
    style.--seat={flash.pluck.part.seat.color}
    data-arm={flash.pluck.part.arm.title()}
    transform="translate({drawing.coordinates(@point)})"
  >
    <NameTag name={@note.short_title()}/>
  </g>
}

// This has one size, however small the seeds are. Like a bead, it's drawn large and scaled down.
view NameTag(name: Str) {
  live half_width = max(10, 3 + 4 * name.char_count())

  <g class="name">
    <rect x={-@half_width} y="-10" width={2 * @half_width} height="20" rx="10"/>
    <text y="4.3">{name}</text>
  </g>
}
