section {
  outline: none;
}

.part {
  display: grid;
  gap: 0.25rem;
  padding: 0.45rem 0.4rem 0.5rem 0.7rem;
  border: 1px solid color-mix(in srgb, var(--seat) 28%, transparent);
  border-radius: 0.6rem;
  background: color-mix(in srgb, var(--seat) 5%, #0d120e);
}

header {
  display: grid;
  grid-template-columns: 1fr auto auto;
  align-items: center;
  gap: 0.2rem;
}

h3 {
  color: var(--seat);
  font-size: 0.9rem;
}

h3::first-letter {
  text-transform: uppercase;
}

select {
  width: 6.2rem;
  min-height: 1.9rem;
  padding-block: 0;
  font-size: 0.8rem;
}
