.bank {
  --cell: min(4vh, 22vw / var(--stones));
  display: flex;
  flex-wrap: wrap;
  align-items: stretch;
  justify-content: center;
  gap: 0 0.3rem;
}

button {
  display: grid;
  grid-template-rows: 1fr auto;
  place-items: end center;
  gap: 0.3rem;
  width: auto;
  min-width: 2.75rem;
  height: auto;
  padding: 0.4rem 0.55rem 0.2rem;
  border-radius: var(--radius);
  color: #fff3df;
  background: none;
  opacity: 1;
  cursor: grab;
  touch-action: none;
}

button:focus-visible { outline-color: #fff3df; }
button:disabled { cursor: default; }
button:disabled span { opacity: 0.45; }
button[aria-pressed="true"] { background: #ffffff26; }
.hinted { box-shadow: inset 0 0 0 2px #ffd75e; }
button:enabled:hover svg { translate: 0 -0.12em; }

/* A cell of a stone is one em wide. */
svg { font-size: var(--cell); overflow: visible; transition: translate 0.15s; pointer-events: none; }
span { font: italic 0.9rem var(--font-heading); }
.dent { fill: #2b1508; opacity: 0.3; }

/* In the upright and sideways layouts of style.css, the stones may take several rows. */
@media (max-width: 56rem), (max-height: 30rem) {
  .bank { --small-cell: min(2.8vmax, 42vmin / var(--stones)); --cell: var(--small-cell); gap: 0; }
  button { padding: 0.35rem 0.4rem; grid-template-rows: 1fr; min-height: 2.75rem; place-items: center; }
  span { display: none; }
}

/* In the sideways layout, no stone takes more than its share of the room that the figures leave. That room is .shore, which cqw and cqh measure. None is over four cells wide or three high. */
@media (max-height: 30rem) and (min-width: 34.01rem) {
  .bank {
    --share-across: calc((100cqw - 0.7rem) / var(--columns));
    --share-down: calc((100cqh - 1rem) / var(--rows));
    --cell: min(var(--small-cell), (var(--share-across) - 0.3rem) / 4, (var(--share-down) - 0.3rem) / 3);
  }

  button { max-width: var(--share-across); max-height: var(--share-down); grid-template-rows: auto; place-content: center; }
}
