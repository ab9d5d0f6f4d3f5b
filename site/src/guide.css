.halo {
  stroke: #fffbe0;
  stroke-width: 26;
  stroke-linecap: round;
  opacity: 0.5;
  cursor: grab;
  animation: glow 1.1s ease-in-out infinite alternate;
}

@keyframes glow {
  to { opacity: 0.25 }
}

.guide {
  --price: #20714a;
  pointer-events: none;
}

.costly { --price: #a8430b }

.range {
  fill: rgb(255 255 255 / 0.12);
  stroke: rgb(255 255 255 / 0.7);
  stroke-width: 0.8;
}

.band {
  fill: none;
  stroke: var(--price);
  stroke-width: 2;
  stroke-linejoin: round;
}

.finger, .tag rect, .note rect {
  fill: var(--price);
  stroke: white;
  stroke-width: 1.2;
}

.spot, .head {
  fill: white;
  stroke: var(--ink);
  stroke-width: 1.2;
  stroke-linejoin: round;
}

.tag text, .note text {
  fill: white;
  font-size: 12.5px;
  font-weight: bold;
  text-anchor: middle;
}

.mark, .ending {
  fill: rgb(255 255 255 / 0.16);
  stroke: rgb(35 42 77 / 0.3);
  stroke-width: 0.6;
  pointer-events: none;
}

.ending:not(.slides_on) {
  fill: rgb(255 255 255 / 0.65);
  stroke: var(--ink);
  stroke-width: 1;
}

.ending.falls {
  fill: #2a0c08;
  stroke: #ff8a70;
  stroke-width: 1.6;
  stroke-dasharray: 4 2;
}

.trial {
  stroke: rgb(28 60 130 / 0.45);
  stroke-linecap: round;
  stroke-dasharray: 1;
  animation: sketch 0.3s ease-out;
}

@keyframes sketch {
  from { stroke-dashoffset: 1 }
}

.hint .band { animation: stretch 2.2s ease-in-out infinite }
.hint .finger { animation: draw-back 2.2s ease-in-out infinite }

@keyframes stretch {
  0%, 10%, 84%, 100% { scale: 0 1 }
  60%, 80% { scale: 1 1 }
}

@keyframes draw-back {
  0%, 10%, 84%, 100% { translate: 60px }
  60%, 80% { translate: 0 }
}
