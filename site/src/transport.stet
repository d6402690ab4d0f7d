// The controls for playing.
import icons { Icon }
import ./band
import ./phrases { PhraseLength }
import ./playback
import ./rhythms { Rhythm }
import ./slider { Slider }

pub view Transport() {
  <div class="transport">
    <div class="buttons">
      <button class="primary play" on.click={playback.play_or_pause()}>
        if playback.is_playing {
          <Icon name={icons.pause}/>"Pause"
        } else {
          <Icon name={icons.play}/>"Play"
        }
      </button>
      <RewindButton/>
    </div>
    <div class="tempo">
      <span class="hint">"{playback.tempo} beats a minute"</span>
      <Slider setting={:tempo} aria-label="Tempo" min={rhythms.slowest} max={rhythms.fastest}/>
    </div>
    <div class="manner"><RhythmChoice/><PhraseChoice/></div>
  </div>
}

pub view RewindButton() {
  <button
    class="ghost icon"
    aria-label="Back to the center"
    data-tip="Back to the center"
    on.click={playback.rewind()}
  >
    <Icon name={icons.rotate_ccw}/>
  </button>
}

view RhythmChoice() {
  <div class="choices" role="group" aria-label="Rhythm">
    for rhythm in Rhythm.all {
      <button
        aria-pressed={playback.rhythm == rhythm}
        data-tip={explanation(rhythm)}
        on.click={playback.set_rhythm(rhythm)}
      >
        {rhythm.title}
      </button>
    }
  </div>
}

table explanation(rhythm: Rhythm) -> Str {
  :steady => "All the arms keep to one pulse."
  :free   => "Each arm keeps its own pace, as 8 against 13."
}

view PhraseChoice() {
  <div class="choices phrase" role="group" aria-labelledby="phrase-title">
    <span class="hint" id="phrase-title">"Phrase"</span>
    for length in PhraseLength.all {
      <button
        aria-label={if length is :full { "Full phrases" } else { "Phrases of {length.title}" }}
        aria-pressed={band.phrase_length == length}
        on.click={band.set_phrase_length(length)}
      >
        {length.title}
      </button>
    }
  </div>
}
