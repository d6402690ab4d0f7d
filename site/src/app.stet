import widgets/toasts
import ./angle_panel { AnglePanel }
import ./ensemble_panel { EnsemblePanel }
import ./melody_panel { MelodyPanel }
import ./picture { Caption, Picture }
import ./spiral_panel { SpiralPanel }

view Page() {
  <main class="dark">
    <header>
      <h1>"Sunflower Spiral Player"</h1>
      <p>"Plant one melody, seed by seed, and hear the other tunes that its spirals find."</p>
    </header>
    <div class="stage"><Picture/><Caption/></div>
    <div class="planting"><MelodyPanel/><AnglePanel/></div>
    <div class="playing"><SpiralPanel/><EnsemblePanel/></div>
    <toasts.ToastList/>
  </main>
}
