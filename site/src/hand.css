.zone {
  fill: color-mix(in srgb, var(--side) 13%, transparent);
  stroke: var(--side);
  stroke-width: 1.5;
  stroke-dasharray: 7 5;
}

.tried {
  fill: var(--side);
  opacity: 0.55;
}

.shadow {
  fill: rgb(50 24 0 / 0.3);
  filter: blur(2px);
}

.rim {
  fill: none;
  stroke: white;
  stroke-width: 4;
  stroke-linejoin: round;
}

/* What's in the way shows through. */
.blocked .held { opacity: 0.7 }

.blocked .rim {
  stroke: #2a0c08;
  stroke-dasharray: 5 3;
}

.cross {
  stroke: #2a0c08;
  stroke-width: 3.5;
  stroke-linecap: round;
}

.movable { cursor: grab }

.handle circle {
  fill: white;
  stroke: var(--ink);
  stroke-width: 1.2;
}

.handle path {
  fill: none;
  stroke: var(--ink);
  stroke-width: 2;
  stroke-linecap: round;
  stroke-linejoin: round;
}
