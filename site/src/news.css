.news {
  grid-area: news;
  display: flex;
  align-items: center;
  justify-content: center;
  gap: 0.9rem;
  height: 3.5rem;
  padding: 0 0.75rem;
  color: var(--chalk);
  font-size: clamp(0.8rem, 1.6vw, 1.1rem);
  line-height: 1.2;
}

strong {
  padding: 0.35em 0.9em;
  border-radius: 0.2rem;
  background: var(--side);
  box-shadow: 0 2px 8px rgb(0 0 0 / 0.35);
  color: white;
  font: bold 1.2em var(--font-heading);
  white-space: nowrap;
  rotate: -1.5deg;
  transition: background 0.3s;
}

.over strong { background: var(--ink) }
