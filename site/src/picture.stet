// The picture of the sunflower.
import ./drawing { head_radius }
import ./garden
import ./petals { Petals }
import ./seeds { Seed, seed_count }

const width = 2.0 * head_radius

pub view Picture() {
  <div class="picture">
    <Petals/>
    <svg
      class="head"
      viewBox="{-head_radius} {-head_radius} {width} {width}"
      role="img"
      aria-label="A sunflower of {seed_count} seeds, each colored by its note"
    >
      if garden.family is some(family) {
        <path class="neighbors" d={drawing.neighbor_lines(garden.flower.points, family)}/>
      }
      for seed in 0..seed_count { <SeedDot seed={seed}/> }
    </svg>
  </div>
}

view SeedDot(seed: Seed) {
  live note = garden.flower.note(seed)
  live point = garden.flower.points[seed]

  <circle
    class="seed shaded"
    class.rest={@note is :rest}
    style.--shade={drawing.shade(@note, garden.flower.melody)}
    cx={@point.x.round_to(2)}
    cy={@point.y.round_to(2)}
    r={drawing.seed_radius(garden.flower, seed)}
    data-note={@note.title()}
  />
}
