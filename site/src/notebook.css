.notebook {
  grid-area: notebook;
  align-self: center;
  display: grid;
  gap: clamp(0.5rem, 1.6vh, 1.25rem);
  overflow-y: auto;
  outline: none;
}

.team h2 { color: var(--side) }

.to-play h2 span {
  background: #ffe977;
  box-shadow: -0.25rem 0 #ffe977, 0.4rem 0 #ffe977;
}

.member {
  display: grid;
  grid-template-columns: 1.5rem minmax(0, 1fr) 3.5rem;
  align-items: center;
  gap: 0.4rem;
  width: 100%;
  min-height: 2rem;
  padding: 0 0.25rem;
  border-radius: 0.3rem;
  font-size: 0.85rem;
  opacity: 1;
}

/* With forced colors, the look marks the picked pencil. */
@media not (forced-colors: active) {
  .member:enabled:hover,
  .member[aria-pressed="true"] { background: color-mix(in srgb, var(--side) 13%, transparent) }
}

.member svg {
  width: 100%;
  height: 1.2rem;
}

.out { color: var(--faint-ink) }
.out b { text-decoration: line-through }

.out svg {
  filter: grayscale(1);
  opacity: 0.3;
}

.waiting svg { opacity: 0.55 }
.waiting .length { font-style: italic }

.length {
  font-variant-numeric: tabular-nums;
  text-align: end;
  white-space: nowrap;
}

.bell {
  display: grid;
  grid-column: 1 / -1;
  grid-template-columns: auto 1fr;
  align-items: center;
  gap: 0.4rem;
}

.bell.soon {
  color: var(--red);
  font-weight: bold;
}

.bell div {
  display: flex;
  grid-column: 1 / -1;
  justify-content: space-between;
}

.bell i {
  width: 2px;
  height: 0.9rem;
  background: currentColor;
  rotate: 9deg;
}

.bell .spent { opacity: 0.15 }
