h2 { outline: none }

p {
  margin: 0.7rem 0;
  color: inherit;
}

svg {
  display: block;
  width: 100%;
  border-radius: 0.3rem;
}

.prices {
  display: grid;
  grid-template-columns: repeat(5, minmax(0, 1fr));
  margin: 0;
  padding: 0.5rem 0;
  border-radius: 0.3rem;
  background: #fff3b5;
  font-size: min(1em, 3.2vw);
  text-align: center;
}

dt {
  color: var(--faint-ink);
  font-size: 0.9em;
}

dd {
  margin: 0;
  font-weight: bold;
}
