/* It has the focus only after a card is removed, and is no control, so it shows no ring. */
section {
  outline: none;
}

.part {
  display: grid;
  grid-template-columns: minmax(0, 1fr);
  gap: 0.25rem;
  padding: 0.4rem 0.4rem 0.45rem 0.7rem;
  border: 1px solid color-mix(in srgb, var(--seat) 28%, transparent);
  border-radius: 0.6rem;
  background: color-mix(in srgb, var(--seat) 5%, #0d120e);
}

header {
  display: flex;
  flex-wrap: wrap;
  align-items: center;
  gap: 0.2rem;
}

/* Its words change as a player goes round, so they have no say in the layout. */
.about {
  flex: 100 0 10.2rem;
  min-width: 0;
  line-height: 1.3;
  white-space: nowrap;
}

.about .hint {
  font-size: 0.75rem;
}

.controls {
  display: grid;
  flex: 1 0 8.6rem;
  grid-template-columns: minmax(0, 1fr) auto;
  gap: 2px;
  min-width: 0;
}

.controls button {
  height: auto;
  min-height: 0;
}

h3 {
  color: var(--seat);
  font-size: 0.9rem;
}

h3::first-letter {
  text-transform: uppercase;
}

select {
  width: 100%;
  min-height: 1.625rem;
  padding-block: 0;
  padding-inline-start: 0.45rem;
  font-size: 0.75rem;
}

.path {
  grid-column: 1 / -1;
}

@media (pointer: coarse) {
  select {
    min-height: 2.3rem;
  }
}

/* The reason for a silence lies over the room that's kept for a tune. */
.tune {
  display: grid;
}

.tune > div, .silence {
  grid-area: 1 / 1;
}

.silence {
  line-height: 1.2;
}
