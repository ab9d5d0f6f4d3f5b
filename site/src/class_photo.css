.photo {
  grid-area: stage;
  place-self: center;
  z-index: 1;
  display: flex;
  flex-direction: column;
  align-items: center;
  gap: 0.5rem;
  width: min(40rem, 100% - 1.5rem);
  text-align: center;
  animation: arrive 0.4s ease-out;
}

h2 {
  margin: 0;
  color: var(--side, var(--ink));
  font-size: clamp(1.3rem, 6vh, 2.4rem);
  /* It's scrolled to while the card is still rising into place. */
  scroll-margin-top: 3.5rem;
}

/* The lineup gives way to the words and buttons down to its least height, and then the page
   scrolls. */
svg {
  --room-around-lineup: 20rem;
  width: 100%;
  max-height: max(var(--least-lineup-height), 100svh - var(--room-around-lineup));
}

text {
  fill: var(--chalk);
  font-size: 6px;
  text-anchor: middle;
}

.wall { fill: #25403c }
.bench { fill: #e0b075 }

.rule {
  stroke: var(--chalk);
  stroke-width: 0.4;
  opacity: 0.2;
}

.major { opacity: 0.6 }
.when-new { stroke: #9db3ad }
.name, .height { fill: var(--ink) }

.height {
  font-size: 8px;
  font-weight: bold;
}

.eye, .mouth {
  fill: white;
  stroke: black;
  stroke-width: 0.5;
}

.row { justify-content: center }
.absent { font: italic 1rem var(--font-heading) }
.cheering { animation: hop 0.35s ease-out 10 alternate }

@keyframes hop {
  to { translate: 0 -7px }
}

@keyframes arrive {
  from { opacity: 0; translate: 0 2rem; rotate: -3deg }
}
