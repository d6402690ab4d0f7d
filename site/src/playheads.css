.ripple {
  fill: var(--seat);
  fill-opacity: 0.4;
  stroke: var(--seat);
  stroke-width: 0.1;
}

.core {
  fill: #fff;
}

.halo {
  fill: none;
  stroke: var(--seat);
  stroke-opacity: 0.6;
  stroke-width: 0.5;
}

.ring {
  fill: none;
  stroke: #fff;
  stroke-width: 0.24;
}

@media (prefers-reduced-motion: reduce) {
  .ripple {
    display: none;
  }
}
