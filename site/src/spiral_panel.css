.families {
  display: flex;
  gap: 0.25rem;
}

.family {
  display: flex;
  flex: 0 1 20%;
  flex-direction: column;
  gap: 0.15rem;
  min-width: 0;
  height: 5.2rem;
  padding: 0.25rem;
  font-size: 1.05rem;
}

.count {
  display: flex;
  align-items: center;
  gap: 0.2rem;
}

.family > svg {
  width: min(100%, 3.2rem);
  height: auto;
  border-radius: 50%;
  background: #1b1007;
  fill: none;
  stroke: var(--gold);
  stroke-linecap: round;
  stroke-width: 0.7;
}

.arms {
  display: grid;
  grid-template-columns: repeat(auto-fill, minmax(1.65rem, 1fr));
  gap: 2px;
}

.arms button {
  min-height: 0;
  aspect-ratio: 1;
  padding: 0;
  border-radius: 50%;
  font-size: 0.72rem;
}

.arms button[aria-pressed="true"] {
  border-color: var(--seat);
  background: var(--seat);
  color: #101712;
}

@media (pointer: coarse) {
  .arms {
    grid-template-columns: repeat(auto-fill, minmax(2.3rem, 1fr));
  }
}
