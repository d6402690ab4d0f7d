textarea {
  min-height: 0;
  max-height: 8rem;
  font-family: ui-monospace, monospace;
  font-size: 1rem;
  resize: none;
}

.hint.mistake {
  color: #ffb199;
}

.edits {
  display: grid;
  grid-template-columns: repeat(3, 1fr);
  margin-top: -0.35rem;
}
