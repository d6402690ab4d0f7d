.curve {
  fill: none;
  stroke: var(--seat);
  stroke-linecap: round;
  stroke-linejoin: round;
  stroke-opacity: 0.6;
  stroke-width: 0.13;
}

.preview {
  --seat: #fff6dc;
}

circle {
  fill: var(--seat);
}

text {
  fill: #14110c;
  font-size: 12px;
  font-weight: 600;
  text-anchor: middle;
}

.rest circle {
  fill: #241408;
  stroke: var(--seat);
  stroke-width: 1.5;
}

.rest text {
  fill: var(--seat);
}
