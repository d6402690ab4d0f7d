// The controls for playing.
import icons { Icon }
import ./playback
import ./rhythms { Rhythm }

pub view Transport() {
  <div class="transport">
    <div class="buttons">
      <button class="primary play" on.click={playback.play_or_pause()}>
        if playback.is_playing {
          <Icon name={icons.pause}/>"Pause"
        } else {
          <Icon name={icons.play}/>"Play"
        }
      </button>
      <button
        class="ghost icon"
        aria-label="Back to the center"
        data-tip="Back to the center"
        on.click={playback.rewind()}
      >
        <Icon name={icons.rotate_ccw}/>
      </button>
    </div>
    <div class="tempo">
      <span class="hint">"{playback.tempo} beats a minute"</span>
      <input
        type="range"
        aria-label="Tempo"
        min={rhythms.slowest}
        max={rhythms.fastest}
        value={playback.tempo}
        on.input={playback.set_tempo(value)}
      />
    </div>
    <div class="choices" role="group" aria-label="Rhythm">
      for rhythm in Rhythm.all {
        <button
          aria-pressed={playback.rhythm == rhythm}
          data-tip={explanation(rhythm)}
          on.click={playback.set_rhythm(rhythm)}
        >
          {rhythm.title}
        </button>
      }
    </div>
  </div>
}

table explanation(rhythm: Rhythm) -> Str {
  :steady => "All the arms keep to one pulse."
  :free   => "Each arm keeps its own pace, as 8 against 13."
}
