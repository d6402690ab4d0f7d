.nudges {
  display: grid;
  grid-template-columns: auto auto minmax(0, 1fr) auto auto;
  gap: 0.2rem;
}

.nudges button {
  padding-inline: 0.45rem;
  font-size: 0.78rem;
}

.nudges input {
  width: 100%;
  padding-inline: 0;
  color: var(--primary-text);
  font-size: 1.15rem;
  font-variant-numeric: tabular-nums;
  text-align: center;
}
