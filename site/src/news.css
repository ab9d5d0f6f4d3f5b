.news {
  grid-area: news;
  display: flex;
  flex-wrap: wrap;
  align-items: center;
  align-content: center;
  justify-content: center;
  gap: 0.25rem 0.9rem;
  min-height: var(--news-height);
  padding: 0.2rem 0.75rem;
  color: var(--chalk);
  font-size: clamp(0.8rem, 1.6vw, 1.1rem);
  line-height: 1.2;
}

strong {
  padding: 0.35em 0.9em;
  border-radius: 0.2rem;
  background: var(--side);
  box-shadow: 0 2px 8px rgb(0 0 0 / 0.35);
  color: white;
  font: bold 1.2em var(--font-heading);
  white-space: nowrap;
  rotate: -1.5deg;
  transition: background 0.3s;
}

/* It goes below the headline if it would be narrower than this beside it. */
p {
  flex: 1 1 7.5rem;
  max-width: max-content;
}

.over strong { background: var(--ink) }
