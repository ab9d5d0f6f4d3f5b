/* The instructions and the sliders are the same height, so that nothing jumps as a drag begins. */
.controls { min-height: var(--controls-height) }
.controls.over { min-height: 0 }

ol {
  display: grid;
  gap: 0.2rem;
  margin: 0.4rem 0;
  padding-left: 1.2rem;
}

.aside { color: var(--faint-ink) }

form {
  display: grid;
  gap: 0.2rem;
}

/* This fits below the whole picture on a phone, and keeps its height in the computer's turn. */
#place {
  display: grid;
  align-content: start;
  gap: 0.05rem;
  min-height: 11.3rem;
}

/* It's empty in the computer's turn. */
#place + .aside {
  min-height: 3lh;
  margin-top: 0.5rem;
}

#place h2 span {
  color: var(--side);
  white-space: nowrap;
}

#obstacle {
  color: #a8430b;
  font-size: 0.8rem;
  text-align: end;
}

.slider {
  display: grid;
  grid-template-columns: auto 1fr;
  align-items: center;
  line-height: 1.1;
}

input {
  grid-area: 2 / 1 / 3 / 3;
  width: 100%;
  height: 1.4rem;
}

.reading {
  color: var(--faint-ink);
  font-size: 0.8rem;
  font-weight: normal;
  text-align: end;
  white-space: nowrap;
}

button {
  width: 100%;
  font-size: 1rem;
  font-weight: bold;
}

#price {
  color: #f3cd83;
  font-weight: normal;
}
