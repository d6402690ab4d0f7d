.transport, .buttons {
  display: flex;
  flex-wrap: wrap;
  align-items: center;
  justify-content: center;
  gap: 0.6rem 1.2rem;
}

.buttons {
  gap: 0.3rem;
}

.play {
  width: 7.5rem;
  height: 2.9rem;
  border-radius: 2rem;
  background: var(--gold);
  color: #1d1404;
  font-size: 1.05rem;
  font-weight: 600;
}

.tempo {
  display: grid;
  width: 8rem;
  text-align: center;
}

.manner {
  display: flex;
  flex-wrap: wrap;
  justify-content: center;
  gap: 0.3rem 1.2rem;
}

.phrase {
  align-items: center;
}

.phrase span {
  margin-inline-end: 0.2rem;
}

.phrase button {
  min-width: 2.2rem;
}
