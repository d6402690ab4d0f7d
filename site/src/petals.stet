// The petals are only decoration, so they have a picture of their own that's never redrawn.
const petals_in_a_ring = 34

pub view Petals() {
  <svg class="petals" viewBox="-27.2 -27.2 54.4 54.4" aria-hidden="true">
    <defs>
      <linearGradient id="front-petal">
        <stop offset="0.1" stop-color="#b85c08"/>
        <stop offset="0.45" stop-color="#f0a818"/>
        <stop offset="1" stop-color="#ffd84d"/>
      </linearGradient>
      <linearGradient id="back-petal">
        <stop offset="0.2" stop-color="#5e2c06"/>
        <stop offset="1" stop-color="#d8920f"/>
      </linearGradient>
    </defs>
    <g fill="url(#back-petal)"><Ring offset={0.5}/></g>
    <g fill="url(#front-petal)"><Ring offset={0.0}/></g>
  </svg>
}

view Ring(offset: F64) {
  for petal in 0..petals_in_a_ring {
    place = F64(petal) + offset
    turn = place * 360.0 / F64(petals_in_a_ring)

    // These sines vary the petals without a pattern that the eye can catch.
    lean = 6.0 * (place * 7.3).sin()
    length = 0.76 + 0.04 * (place * 4.1).sin()
    <g transform="rotate({turn}) translate(20 0) rotate({lean}) scale({length} 1)">
      <path d="M0 -1C2.5 -2.4 6 -1.8 9 0C6 1.7 2.5 2.4 0 1Z"/>
      <path class="vein" d="M1 -0.4Q4 -0.8 7 -0.15M1 0.4Q4 0.7 6.4 0.25"/>
    </g>
  }
}
