.keyboard {
  display: flex;
  height: 4.4rem;
}

button {
  display: flex;
  flex: 1;
  align-items: end;
  justify-content: center;
  min-width: 0;
  height: 100%;
  padding: 0 0 0.2rem;
  border: 1px solid #101712;
  border-radius: 0 0 0.3rem 0.3rem;
  background: #e6dcc3;
  color: #4a3d24;
  font-size: 0.7rem;
}

.black {
  z-index: 1;
  flex: 0 0 1.2rem;
  min-height: 0;
  height: 58%;
  margin-inline: -0.6rem;
  background: #241a10;
}

button:enabled:hover, button:enabled:active {
  background: var(--gold);
}
