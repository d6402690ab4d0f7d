// The chosen arms, and the tune that each one finds.
import icons { Icon }
import ./arms { Arm }
import ./band
import ./ensemble { Part }
import ./garden
import ./lights
import ./note_row { NoteRow }
import ./paths { Path }
import ./spans { Span }
import ./strings { Instrument }

pub view EnsemblePanel() {
  // The tabindex lets this take the focus when a card is removed with the focus in it. Otherwise a
  // screen reader could lose its place.
  <section class="panel" aria-labelledby="ensemble-title" tabindex="-1">
    <h2 id="ensemble-title">"Hear what they find"</h2>
    if band.parts.is_empty() {
      <p class="hint">"No arms are chosen. Pick a number above, or a seed in the flower."</p>
    }
    for part in band.parts { <PartCard part={part}/> }
  </section>
}

view PartCard(part: Part) {
  live phrase = lights.phrase_of(part)
  live length = garden.flower.melody.size

  <article class="part" style.--seat={part.seat.color} aria-label={part.arm.title()}>
    <header>
      <div class="about">
        <h3>{part.arm.title()}</h3>
        if @phrase is some(phrase) {
          if part.path is :round {
            <p class="hint present">"Now on arm {phrase.arm.first + 1}"</p>
          }
          <p class="hint route">"Seeds {phrase.route()}"</p>
        } else {
          <p class="hint route">"No stretch at this angle"</p>
        }
      </div>
      <Controls part={part}/>
    </header>
    <Tune part={part} phrase={@phrase}/>
    if @length > 1 and part.arm.family % @length == 0 {
      <p class="hint drone">
        "The melody's {@length} notes go evenly into {part.arm.family}, so every seed here is the same."
      </p>
    }
  </article>
}

view Controls(part: Part) {
  <div class="controls">
    <select
      aria-label="Instrument for {part.arm.title()}"
      value={part.instrument}
      on.change={band.hand(part.seat, value)}
    >
      for instrument in Instrument.all {
        <option value={instrument.name}>{instrument.title}</option>
      }
    </select>
    <button
      class="ghost icon small"
      aria-label="Remove {part.arm.title()}"
      on.click={band.remove(part.seat)}
    >
      <Icon name={icons.x}/>
    </button>
    <select
      class="path"
      aria-label="Path for {part.arm.title()}"
      value={part.path}
      on.change={band.set_path(part.seat, value)}
    >
      for path in Path.all {
        <option value={path.name}>{path.title}</option>
      }
    </select>
  </div>
}

view Tune(part: Part, phrase: Span?) {
  live tune = phrase.map(it => garden.flower.tune_along(it)) else []
  live lit = lit_note(part, phrase, @tune.size)
  live room = room_to_keep(part)

  <div class="tune">
    <div>
      <NoteRow label="Its tune" tune={@tune} sounding={@lit} room={@room}/>
    </div>
    if phrase is none {
      <p class="hint silence">"It's silent, since none of its seeds is a neighbor of the next."</p>
    }
  </div>
}

// Which of the tune's notes was last heard. A phrase may go through its tune more than once.
fn lit_note(part: Part, phrase: Span?, tune_size: Int) -> Int? {
  shown = try phrase
  flash = try lights.last_heard_in(part, shown)
  shown.index_of(flash.pluck.seed) % tune_size
}

// How many notes a card keeps room for, so that no stretch changes its height.
fn room_to_keep(part: Part) -> Int {
  if part.path is :whole { return 0 }

  // No phrase has a longer tune than the one that begins at the family's first seed.
  first_arm = Span.whole(Arm { ..part.arm, first: 0 })
  garden.flower.tune_along(band.phrase_length.phrase_of(first_arm)).size
}
