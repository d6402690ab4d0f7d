// The chosen arms, and the tune that each one finds.
import icons { Icon }
import ./arms { Arm }
import ./band
import ./ensemble { Part }
import ./garden
import ./lights
import ./note_row { NoteRow }
import ./paths { Path }
import ./spans { Span }
import ./strings { Instrument }

pub view EnsemblePanel() {
  <section class="panel" aria-labelledby="ensemble-title" tabindex="-1">
    <h2 id="ensemble-title">"Hear what they find"</h2>
    if band.parts.is_empty() {
      <p class="hint">"No arms are chosen. Pick a number above, or a seed in the flower."</p>
    }
    for part in band.parts { <PartCard part={part}/> }
  </section>
}

view PartCard(part: Part) {
  live phrase = lights.phrase_of(part)
  live length = garden.flower.melody.size

  <article class="part" style.--seat={part.seat.color} aria-label={part.arm.title()}>
    <header>
      <div class="about">
        <h3>{part.arm.title()}</h3>
        if @phrase is some(phrase) {
          if part.path is :round {
            <p class="hint present">"Now on arm {phrase.arm.first + 1}"</p>
          }
          <p class="hint route">"Seeds {phrase.route()}"</p>
        } else {
          <p class="hint route">"No stretch at this angle"</p>
        }
      </div>
      <Controls part={part}/>
    </header>
    <Tune part={part} phrase={@phrase}/>
    if @length > 1 and part.arm.family % @length == 0 {
      <p class="hint drone">
        "The melody's {@length} notes go evenly into {part.arm.family}, so every seed here is the same."
      </p>
    }
  </article>
}

view Controls(part: Part) {
  <div class="controls">
    <select
      aria-label="Instrument for {part.arm.title()}"
      value={part.instrument}
      on.change={band.hand(part.seat, value)}
    >
      for instrument in Instrument.all {
        <option value={instrument.name}>{instrument.title}</option>
      }
    </select>
    <button
      class="ghost icon small"
      aria-label="Remove {part.arm.title()}"
      on.click={band.remove(part.seat)}
    >
      <Icon name={icons.x}/>
    </button>
    <select
      class="path"
      aria-label="Path for {part.arm.title()}"
      value={part.path}
      on.change={band.set_path(part.seat, value)}
    >
      for path in Path.all {
        <option value={path.name}>{path.title}</option>
      }
    </select>
  </div>
}

view Tune(part: Part, phrase: Span?) {
  live tune = phrase.map(it => garden.flower.tune_along(it)) else []
  live sounding = if phrase is some(it) and lights.last_heard_in(part, it) is some(flash) {
    some(it.index_of(flash.pluck.seed) % @tune.size)
  } else {
    none
  }

  // No phrase has a longer tune than the one that begins at the family's first seed.
  live first_arm = Span.whole(Arm { ..part.arm, first: 0 })
  live longest = garden.flower.tune_along(band.phrase_length.phrase_of(@first_arm)).size

  <div class="tune">
    <div>
      <NoteRow
        label="Its tune"
        tune={@tune}
        sounding={@sounding}
        room={if part.path is :whole { 0 } else { @longest }}
      />
    </div>
    if phrase is none {
      <p class="hint silence">"It's silent, since none of its seeds is a neighbor of the next."</p>
    }
  </div>
}
