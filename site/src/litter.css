.shaving {
  pointer-events: none;
  animation: scatter 0.5s cubic-bezier(0.1, 0.8, 0.3, 1);
}

.wood {
  fill: #fbe6c0;
  stroke: #b9884c;
  stroke-width: 0.4;
}

.frill {
  fill: none;
  stroke-width: 1.2;
  stroke-linejoin: round;
}

.flash {
  stroke: white;
  stroke-width: 2;
  stroke-linecap: round;
  opacity: 0;
  pointer-events: none;
  animation: flash 0.35s ease-out;
}

@keyframes scatter {
  from { translate: var(--from-x) var(--from-y) }
}

@keyframes flash {
  from { opacity: 1; scale: 0.4 }
  50% { opacity: 1 }
}
