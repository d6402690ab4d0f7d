import widgets/toasts
import widgets/tooltips
import ./speaker { Speaker }
import ./transport { RewindButton, Transport }
import ./web_audio { WebAudio }
import ./angle_panel { AnglePanel }
import ./copy_link { CopyLink }
import ./ensemble_panel { EnsemblePanel }
import ./garden
import ./melody_panel { MelodyPanel }
import ./opening
import ./performance { Performance }
import ./playback
import ./picture { Caption, Picture }
import ./progress
import ./shortcuts
import ./spiral_panel { SpiralPanel }
import ./sunflower { Sunflower }
import ./writing
import ./your_melodies

with Speaker = WebAudio {}

// No way of changing the angle changes a seed's note. They all go through set_angle, which claims
// that. Only the melody's own controls, and opening the page, plant any notes.
claim never uses Sunflower.turn_to except [garden.set_angle]
claim never uses Sunflower.new except [garden.first_flower, Sunflower.turn_to]
claim never uses Sunflower.plant except [garden.plant]
claim never uses garden.plant except [writing.write]
claim never uses writing.write except [MelodyPanel, opening.open_page]

// Nothing on the page goes around play_tick, whose claims say what's played. The piano keys are the
// only other sound.
claim never uses Performance.advance except [playback.play_tick]
claim never uses playback.send except [playback.play_tick]
claim never uses Speaker.play except [playback.send, playback.audition]

// No change of angle, melody, players or phrase length sends everyone back to the center.
claim never uses progress.rewind except [RewindButton]

// "Your melodies" are stored only by merge_with_stored, which claims that it leaves none out.
claim never uses your_melodies.store except [your_melodies.merge_with_stored]

view Page() {
  <main class="dark" on.keydown={shortcuts.press(event)}>
    <header>
      <h1>"Sunflower Spiral Player"</h1>
      <p>"Plant one melody, seed by seed, and hear the other tunes that its spirals find."</p>
    </header>
    <div class="stage"><Picture/><Caption/><Transport/></div>
    <div class="planting">
      <MelodyPanel/>
      <AnglePanel/>
      <footer class="row"><CopyLink/><shortcuts.Legend/></footer>
    </div>
    <div class="playing"><SpiralPanel/><EnsemblePanel/></div>
    <toasts.ToastList/>
    <tooltips.Tooltips/>
  </main>
}
