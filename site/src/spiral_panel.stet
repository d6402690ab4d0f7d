// The spiral families that were measured, and their arms.
import icons { Icon }
import ./arms { Arm }
import ./band
import ./drawing
import ./garden
import ./spirals { Family }
import ./winding

pub view SpiralPanel() {
  <section class="panel" aria-labelledby="spirals-title">
    <h2 id="spirals-title">"Choose the spirals"</h2>
    <p class="hint">"These families were measured from the seeds' neighbors."</p>
    <div class="families" role="group" aria-label="Spiral families">
      for family in garden.flower.families { <FamilyButton family={family}/> }
    </div>
    if garden.family is some(family) {
      <p class="hint spacing">
        "{family.with_noun("arm", "arms")}, each playing seeds {family} apart:"
      </p>
      <div class="arms" role="group" aria-label="Arms">
        for first in 0..family { <ArmButton arm={Arm { family, first }}/> }
      </div>
    } else {
      <p>"No spirals stand out at this angle. Try a nudge."</p>
    }
  </section>
}

view FamilyButton(family: Family) {
  live way = winding.of(family, garden.flower.angle)

  <button
    class="family"
    aria-label="Family of {family}, {@way.name}"
    data-tip="Its arms run {@way.name}, going outward."
    aria-pressed={garden.family == family}
    on.click={garden.look_at(family)}
  >
    <svg viewBox="-21 -21 42 42" aria-hidden="true">
      <path d={drawing.neighbor_lines(garden.flower.points, family)}/>
    </svg>
    <span class="count">
      "{family}"
      match @way {
        :clockwise => <Icon name={icons.rotate_cw}/>
        :counterclockwise => <Icon name={icons.rotate_ccw}/>
        :straight => <Icon name={icons.arrow_up}/>
      }
    </span>
  </button>
}

view ArmButton(arm: Arm) {
  live seat = band.seat_on(arm)

  <button
    aria-label="Play {arm.title()}"
    aria-pressed={@seat is not none}
    style.--seat={@seat?.color}
    on.click={band.toggle(arm)}
  >
    "{arm.first + 1}"
  </button>
}
