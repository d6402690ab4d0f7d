.picture {
  container-type: inline-size;
  position: relative;
  width: min(100%, 100dvh - 9.5rem);
  min-width: min(100%, 20rem);
  aspect-ratio: 1;
  user-select: none;
}

.head, .moving {
  position: absolute;
  inset: 11%;
  width: 78%;
}

.moving {
  overflow: visible;
  pointer-events: none;
  will-change: transform;
}

.head {
  border-radius: 50%;
  background: radial-gradient(#120b05, #241408);
  box-shadow: 0 0 1rem 0.3rem #241408;
  cursor: grab;
  touch-action: none;
}

.over-seed {
  cursor: pointer;
}

.twisting {
  cursor: grabbing;
}

/* The seeds are dimmed a little, so that the chosen arms stand out. */
.seeds {
  fill: color-mix(in oklab, var(--note-color) 66%, #3a1500);
}

.neighbors {
  fill: none;
  stroke-linecap: round;
  stroke: #ffdf94b0;
  stroke-width: 0.11;
}

.caption {
  text-align: center;
}
