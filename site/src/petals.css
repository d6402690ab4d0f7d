.petals {
  position: absolute;
  inset: 0;
  width: 100%;
}

.vein {
  fill: none;
  stroke: #8a4a0655;
  stroke-width: 0.06;
}
