h2 { outline: none }

p {
  margin: 0.7rem 0;
  color: inherit;
}

svg {
  display: block;
  width: 100%;
  border-radius: 0.3rem;
}

.prices {
  padding: 0.4rem;
  border-radius: 0.3rem;
  background: #fff3b5;
}

table {
  width: 100%;
  table-layout: fixed;
  border-collapse: collapse;
}

thead { border-bottom: 1px solid var(--faint-ink) }

th, td {
  height: auto;
  padding: 0.15rem 0;
  border: 0;
  color: inherit;
  font-size: min(1em, 3.6vw);
  font-weight: bold;
  text-align: center;
}

:is(th, td):first-child {
  color: var(--faint-ink);
  font-weight: normal;
}
