main {
  display: grid;
  grid-template-columns: minmax(0, 1fr);
  gap: 1.4rem 1.5rem;
  max-width: 110rem;
  min-height: 100dvh;
  margin: 0 auto;
  padding: 1.25rem 1rem;
  background: none;
}

h1 {
  color: var(--primary-text);
  font-size: 1.6rem;
}

header p {
  margin-top: 0.3rem;
  color: var(--muted-foreground);
}

.stage {
  display: flex;
  flex-direction: column;
  align-items: center;
  justify-content: center;
  gap: 0.7rem;
}

.planting, .playing {
  display: flex;
  flex-direction: column;
  gap: 1.4rem;
}

@media (min-width: 50rem) {
  main {
    grid-template-columns: 19rem minmax(0, 1fr);
    grid-template-rows: auto auto 1fr;
    padding: 1.25rem 1.5rem;
  }

  /* It's held by its foot, so in a window that's too low it scrolls until the controls show. */
  .stage {
    grid-area: 1 / 2 / -1;
    position: sticky;
    bottom: 1.25rem;
    align-self: end;
    min-height: calc(100dvh - 2.5rem);
  }
}

@media (min-width: 72rem) {
  main {
    grid-template-columns: 19rem minmax(0, 1fr) 20.5rem;
    grid-template-rows: auto 1fr;
    column-gap: 0.75rem;
  }

  .stage {
    grid-area: 1 / 2 / -1 / 3;
  }

  .playing {
    grid-area: 1 / 3 / -1;
  }
}
