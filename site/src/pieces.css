[data-piece] { pointer-events: none }

.shadow { fill: rgb(50 24 0 / 0.28) }

/* Unlike an animation, a transition isn't played for what has already fallen when the page opens. */
.fallen {
  opacity: 0;
  transform: translate(var(--drift-x), var(--drift-y)) rotate(var(--twirl)) scale(0.4);
  transform-box: fill-box;
  transform-origin: center;
}

@media (prefers-reduced-motion: no-preference) {
  .fallen { transition: transform 0.8s ease-out, opacity 0.4s 0.4s ease-out }
}
