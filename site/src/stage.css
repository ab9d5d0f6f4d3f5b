.stage {
  grid-area: stage;
  display: grid;
  place-items: center;
  container-type: size;
}

/* The drawing has to fill its element exactly, or the pointer would be mapped to the wrong place. */
svg {
  width: min(100cqw, 100cqh * var(--aspect));
  overflow: visible;
  touch-action: none;
  user-select: none;
}

.gripping { cursor: grabbing }
