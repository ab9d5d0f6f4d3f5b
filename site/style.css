@import "stet/look";
@import "./layouts.css";

@palette { color: #27356f; gray: warm }

:root {
  --red: #c22d24;
  --blue: #1c5bb5;
  --ink: #232a4d;
  --faint-ink: #62667c;
  --paper: #fbf6e7;
  --chalk: #f5f1e4;
  --font-heading: Georgia, "Times New Roman", serif;
}

/* The classroom's floor. */
body {
  background:
    radial-gradient(ellipse at 38% 45%, transparent 30%, rgb(4 16 18 / 0.6)),
    repeating-conic-gradient(#2d5553 0 25%, #335e5b 0 50%) 0 0 / 170px 170px
    #2d5553;
}

main {
  color: var(--ink);
  background: none;
}

main.catching-up {
  grid-template: none;
  place-content: center;
  padding: 0.75rem;
}

.red { --side: var(--red) }
.blue { --side: var(--blue) }

.masthead {
  grid-area: masthead;
  display: flex;
  flex-wrap: wrap;
  align-items: center;
  align-content: center;
  gap: 0.25rem;
  container-type: inline-size;
}

/* With forced colors, the look marks a pressed button in the theme's own, which ours would spoil. */
@media not (forced-colors: active) {
  .masthead button {
    border-color: rgb(255 255 255 / 0.3);
    background: rgb(0 0 0 / 0.15);
    color: var(--chalk);
  }

  .masthead button:hover { background: rgb(255 255 255 / 0.15) }
  .masthead button:focus-visible { outline-color: var(--chalk) }
}

@media (forced-colors: active) {
  [aria-pressed]:focus-visible { outline-color: CanvasText }
}

/* The title shrinks to fit beside the masthead's three buttons, which take 12.5rem on a
   touch screen. That has nothing to do with --controls-height. */
h1 {
  margin: 0 auto 0 0;
  color: var(--chalk);
  font-size: clamp(1rem, (100cqw - 12.5rem) / 5.3, 1.6rem);
  line-height: 1;
  white-space: nowrap;
}

h1 small {
  display: block;
  color: #f3cd83;
  font-size: 0.62em;
  font-style: italic;
  font-weight: normal;
}

h2 {
  display: flex;
  align-items: baseline;
  justify-content: space-between;
  margin: 0 0 0.2rem;
  font: bold 1.2rem var(--font-heading);
}

h2 small { font: bold 0.85rem var(--font-sans) }

p { margin: 0 }

/* A leaf from a squared exercise book, with its red margin. */
.paper {
  padding: 1.1rem 1rem 1.1rem 2rem;
  border-radius: 0.2rem 0.7rem 0.7rem 0.2rem;
  background:
    linear-gradient(#e8a9a2, #e8a9a2) 1.25rem 0 / 1.5px 100% no-repeat,
    linear-gradient(rgb(90 140 190 / 0.1) 1px, transparent 0) 0 0 / 1.25rem 1.25rem,
    linear-gradient(90deg, rgb(90 140 190 / 0.1) 1px, transparent 0) 0 0 / 1.25rem 1.25rem
    var(--paper);
  box-shadow: 0.3rem 0.6rem 1.5rem rgb(0 0 0 / 0.4);
  color: var(--ink);
}

dialog.paper {
  width: min(40rem, 100vw - 1.5rem);
  max-width: none;
  padding: 1.4rem 1.4rem 1.4rem 2.2rem;
}

dialog h2 { font-size: 1.7rem }

.when-new {
  fill: none;
  stroke: var(--faint-ink);
  stroke-width: 0.5;
  stroke-dasharray: 2 1.5;
}

@media (prefers-reduced-motion: reduce) {
  * { animation: none !important }
}
