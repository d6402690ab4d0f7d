.ripple {
  fill: var(--seat);
  fill-opacity: 0.4;
  stroke: var(--seat);
  stroke-width: 0.1;
}

.core {
  fill: none;
  stroke: #fff;
  stroke-width: 0.3;
}

.name {
  scale: 0.125;
}

.name rect {
  fill: var(--seat);
  stroke: #fff;
  stroke-width: 2;
}

.name text {
  fill: #14110c;
  font-size: 12px;
  font-weight: 700;
  text-anchor: middle;
}

/* A small flower needs a larger name. */
@container (max-width: 30rem) {
  .name {
    scale: 0.165;
  }
}

@media (prefers-reduced-motion: reduce) {
  .ripple {
    display: none;
  }
}
