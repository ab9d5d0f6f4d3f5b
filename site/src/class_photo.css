.photo {
  grid-area: stage;
  place-self: center;
  z-index: 1;
  display: flex;
  flex-direction: column;
  align-items: center;
  gap: 0.5rem;
  width: min(40rem, 100% - 1.5rem);
  text-align: center;
  animation: arrive 0.4s ease-out;
}

h2 {
  margin: 0;
  color: var(--side, var(--ink));
  font-size: clamp(1.3rem, 6vh, 2.4rem);
  /* It's scrolled to while the card is still rising into place. */
  scroll-margin-top: 3.5rem;
}

/* The lineup gives way to the words and buttons down to 160 pixels, and then the page scrolls. */
svg {
  width: 100%;
  max-height: max(162px, 100svh - 20rem);
}

text {
  fill: var(--chalk);
  font-size: 6px;
  text-anchor: middle;
}

.wall { fill: #25403c }
.bench { fill: #e0b075 }

.rule {
  stroke: var(--chalk);
  stroke-width: 0.4;
  opacity: 0.2;
}

.major { opacity: 0.6 }
.when-new { stroke: #9db3ad }
.name, .height { fill: var(--ink) }

.height {
  font-size: 8px;
  font-weight: bold;
}

.eye, .mouth {
  fill: white;
  stroke: black;
  stroke-width: 0.5;
}

.row { justify-content: center }
.absent { font: italic 1rem var(--font-heading) }
.cheering { animation: hop 0.35s ease-out 10 alternate }

@media (width < 35.5rem) {
  .photo {
    width: calc(100% - 1rem);
    padding-inline: 1.75rem 0.75rem;
  }
}

/* If there's little room beside the notebook, the card covers that too. */
@media (orientation: landscape) and (width >= 35.5rem) and ((width <= 48rem) or (height <= 30rem)) {
  .photo {
    grid-column: 1 / -1;
    place-self: stretch;
    place-content: center;
    width: auto;
  }
}

/* On a phone that's on its side, the lineup is beside the rest. */
@media (width >= 35.5rem) and (height <= 30rem) {
  .photo {
    display: grid;
    grid-template-columns: minmax(244px, 1fr) minmax(13rem, 1fr);
    padding-block: 0.6rem;
  }

  h2 { justify-self: center }

  svg {
    grid-area: 1 / 1 / 5;
    max-height: max(162px, 100svh - 6.5rem);
  }
}

@keyframes hop {
  to { translate: 0 -7px }
}

@keyframes arrive {
  from { opacity: 0; translate: 0 2rem; rotate: -3deg }
}
