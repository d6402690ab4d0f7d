textarea {
  min-height: 0;
  max-height: 8rem;
  font-family: ui-monospace, monospace;
  font-size: 1rem;
  resize: none;
}

.hint.mistake {
  color: #ffb199;
}

.edits {
  display: grid;
  grid-template-columns: repeat(3, 1fr);
  margin-top: -0.35rem;
}

.earlier {
  align-items: center;
}

.earlier button span {
  max-width: 9rem;
  overflow: hidden;
  text-overflow: ellipsis;
  white-space: nowrap;
}
