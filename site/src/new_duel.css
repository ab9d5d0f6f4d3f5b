/* This leaves Start in view on a small phone. */
form { gap: clamp(0.4rem, 1.2vh, 1rem) }

fieldset {
  display: grid;
  align-items: stretch;
  gap: 0.5rem;
}

.opponents { grid-template-columns: repeat(auto-fit, minmax(7.5rem, 1fr)) }
.desks { grid-template-columns: repeat(3, minmax(0, 1fr)) }
.openings { grid-template-columns: repeat(2, minmax(0, 1fr)) }

legend { font: italic 1.1rem var(--font-heading) }

.choice {
  position: relative;
  display: block;
  margin: 0;
  padding: 0.5rem;
  border: 2px solid #d9d2bc;
  border-radius: 0.5rem;
  background: #fffdf6;
}

.choice:has(:checked) {
  border-color: var(--ink);
  background: #fff3b5;
}

.choice:has(:focus-visible) { outline: 2px solid var(--blue) }

/* The whole card is the radio button. */
.choice input {
  position: absolute;
  inset: 0;
  width: 100%;
  height: 100%;
  margin: 0;
  opacity: 0;
  cursor: pointer;
}

.choice span {
  display: block;
  color: var(--faint-ink);
  font-size: 0.8rem;
  line-height: 1.25;
}

.choice svg {
  display: block;
  width: 100%;
  margin-bottom: 0.4rem;
  border-radius: 0.2rem;
  background: #e0b075;
}

/* The chosen card looks as a pressed button does. */
@media (forced-colors: active) {
  .choice:has(:checked) {
    forced-color-adjust: none;
    border-color: Highlight;
    outline-color: CanvasText;
    outline-offset: 2px;
    background: Highlight;
  }

  .choice:has(:checked) :is(b, span) { color: HighlightText }
}
