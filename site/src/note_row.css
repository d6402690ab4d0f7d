.notes {
  display: flex;
  flex-wrap: wrap;
  gap: 2px;
  margin: 0;
  padding: 0;
  list-style: none;
}

/* Higher notes sit higher, so a row shows the shape of its tune. */
li {
  display: grid;
  place-items: center;
  min-width: 1.35rem;
  height: 1.35rem;
  margin: 0.6rem 0 0;
  padding: 0 0.15rem;
  border-radius: 1rem;
  background: var(--note-color);
  color: #140b03;
  font-size: 0.68rem;
  font-weight: 600;
  translate: 0 calc(var(--shade) * -0.6rem);
}

.even li {
  width: 1.35rem;
  padding: 0;
  justify-content: center;
  white-space: nowrap;
}

.spare {
  visibility: hidden;
}

.deep {
  color: #fff8e8;
}

.sounding {
  z-index: 1;
  box-shadow: 0 0 0 2px var(--seat), 0 0 0.7rem 2px var(--seat);
}
