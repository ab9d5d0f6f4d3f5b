@import "stet/look";

@palette { color: #27356f; gray: warm }

:root {
  --red: #c22d24;
  --blue: #1c5bb5;
  --ink: #232a4d;
  --faint-ink: #62667c;
  --paper: #fbf6e7;
  --chalk: #f5f1e4;
  --font-heading: Georgia, "Times New Roman", serif;
}

/* The classroom's floor. */
body {
  background:
    radial-gradient(ellipse at 38% 45%, transparent 30%, rgb(4 16 18 / 0.6)),
    repeating-conic-gradient(#2d5553 0 25%, #335e5b 0 50%) 0 0 / 170px 170px
    #2d5553;
}

main {
  display: grid;
  grid-template:
    "news  masthead" auto
    "stage notebook" 1fr
    / minmax(0, 1fr) 21rem;
  gap: 0 0.75rem;
  height: 100dvh;
  padding: 0.75rem 1.25rem 0.75rem 0.5rem;
  overflow: clip;
  color: var(--ink);
  background: none;
}

.red { --side: var(--red) }
.blue { --side: var(--blue) }

.masthead {
  grid-area: masthead;
  display: flex;
  align-items: center;
  gap: 0.25rem;
}

h1 {
  margin: 0 auto 0 0;
  color: var(--chalk);
  font-size: 1.6rem;
  line-height: 1;
  white-space: nowrap;
}

h1 small {
  display: block;
  color: #f3cd83;
  font-size: 0.62em;
  font-style: italic;
  font-weight: normal;
}

@media (orientation: portrait) {
  main {
    grid-template: "masthead" "news" "stage" min(145vw, 100svh - 9rem) "notebook" / minmax(0, 1fr);
    height: auto;
    min-height: 100dvh;
    padding: 0.5rem 0;
  }

  .masthead { padding: 0 0.75rem }
}

@media (prefers-reduced-motion: reduce) {
  * { animation: none !important }
}
