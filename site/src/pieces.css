[data-piece] { pointer-events: none }

.shadow { fill: rgb(50 24 0 / 0.28) }

.fallen {
  opacity: 0;
  transform-box: fill-box;
  transform-origin: center;
  animation: fall 0.8s ease-out;
}

@keyframes fall {
  0%, 50% { opacity: 1 }
  100% { transform: translate(var(--drift-x), var(--drift-y)) rotate(var(--twirl)) scale(0.4) }
}
