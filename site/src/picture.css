.picture {
  position: relative;
  width: min(100%, 100dvh - 9.5rem);
  min-width: min(100%, 20rem);
  aspect-ratio: 1;
  user-select: none;
}

.head {
  position: absolute;
  inset: 13.5%;
  width: 73%;
  border-radius: 50%;
  background: radial-gradient(#120b05, #241408);
  box-shadow: 0 0 1rem 0.3rem #241408;
}

path {
  fill: none;
  stroke-linecap: round;
  stroke-linejoin: round;
}

.neighbors {
  stroke: #ffe2a088;
  stroke-width: 0.22;
}
