// Plays the performance in time.
import widgets/toasts
import ./band
import ./drawing { head_radius }
import ./ensemble { Part }
import ./garden
import ./lights { Flash }
import ./notes { Note }
import ./paths
import ./performance { Performance, Pluck }
import ./progress
import ./rhythms { Rhythm, Tempo }
import ./speaker { Sound, Speaker }

// Notes are sent this many seconds early, so that a busy page doesn't make them late.
const lead = 0.15
const least_lead = 0.06

const widest_pan = 0.8

pub var is_playing = false
pub var tempo: Tempo = 104
pub var rhythm = Rhythm.steady

pub fn set_tempo(wanted: Tempo) { @tempo = wanted }

pub fn set_rhythm(wanted: Rhythm) { @rhythm = wanted }

pub fn rewind() {
  progress.rewind()
  lights.clear()
}

pub action play_or_pause() {
  queue if running

  if not @is_playing and await Speaker.wake() is not :ready {
    toasts.show(
      "This browser won't make sound, so the playheads will run silently.",
      kind: :warning,
    )
  }

  @is_playing = not @is_playing
}

// Sounds one note by itself.
pub action audition(note: Note) {
  overlap if running

  pitch = note.pitch() else return
  if await Speaker.wake() is :ready {
    Speaker.play(Sound { instrument: :guitar, pitch, at: speaker.now() })
  }
}

task forget_lost_places {
  restart on band.parts

  progress.forget_lost_places()
}

// However a player came to start afresh, their last note is no longer where they are.
task forget_lost_lights {
  restart on progress.seats_with_places

  lights.forget_all_but(progress.seats_with_places)
}

task keep_time {
  run while @is_playing

  var next_tick = speaker.now() + least_lead
  loop {
    // After a stall, the music carries on from where it was, and doesn't rush to catch up.
    now = speaker.now()
    if next_tick < now { next_tick = now + least_lead }
    while next_tick < now + lead {
      play_tick(next_tick)
      next_tick += rhythms.seconds_per_tick(@tempo)
    }

    await sleep(25ms)
  }
}

fn play_tick(at: F64) {
  // The performance moves on by one tick, and all that it plucks is sent, once.
  claim Performance.advance.calls.size == 1
  claim if succeeds {
    last Performance.advance returned plucks and send.calls.size == plucks.size
  }

  claim after Performance.advance returned plucks {
    every pluck in plucks { send(pluck, at) called }
  }

  // No player is left out.
  claim before Performance.advance(_, _, players, pace, _) {
    players == (old band.chosen).parts((old garden.flower).families) and pace == old @rhythm
  }

  // What's sent is the next seed along a spiral of the flower that's shown, with that seed's note.
  claim before send(pluck, _) {
    (old garden.flower).families.has(pluck.part.arm.family)
      and pluck.seed
        == (old progress.so_far).next_seed(old garden.flower, pluck.part, old band.phrase_length)
      and pluck.note == (old garden.flower).note(pluck.seed)
  }

  // Off the whole arm, nothing is played where no spiral shows at the present angle.
  claim before send(pluck, _) {
    last = (old progress.so_far).last_seed(pluck.part)
    pluck.part.path is :whole
      or paths.is_in_sight(old garden.flower, pluck.part.arm, last, pluck.seed)
  }

  // Every seed that's played is in its player's phrase, at the present angle and length.
  claim before send(pluck, _) {
    Part { path, arm, .. } = pluck.part
    paths.is_in_phrase(old garden.flower, path, arm, old band.phrase_length, pluck.seed)
  }

  for pluck in progress.advance(@rhythm) { send(pluck, at) }
}

fn send(pluck: Pluck, at: F64) {
  // A rest is silent. Any other note sounds once, at its pitch and time, on its player's
  // instrument.
  claim Speaker.play.calls.size == if pluck.note is :rest { 0 } else { 1 }
  claim before Speaker.play(sound) {
    pluck.note.pitch() == sound.pitch
      and identical(sound.at, at)
      and sound.instrument == pluck.part.instrument
  }

  seconds = F64(@rhythm.stride(pluck.part.arm)) * rhythms.seconds_per_tick(@tempo)
  lights.add(Flash { pluck, at, seconds })
  pitch = pluck.note.pitch() else return

  // A note comes from the side of the flower that its seed is on.
  pan = widest_pan * garden.flower.points[pluck.seed].x / head_radius
  Speaker.play(Sound { instrument: pluck.part.instrument, pitch, at, pan })
}
