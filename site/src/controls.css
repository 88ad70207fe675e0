.stone-buttons { display: grid; grid-template-columns: 1fr 1.7fr 1fr; gap: 0.5rem; }
.stone-buttons button { min-height: 3rem; padding-inline: 0.4rem; touch-action: manipulation; }
.stone-buttons :global(kbd) { font-size: 0.7rem; }

/* These never wrap, since that would put Start over where Undo was. */
.game-buttons { display: flex; justify-content: space-between; white-space: nowrap; }

/* In the wide layout of style.css, the panel is a narrow column. A sideways window may be this wide too, and the next rule overrides this one there. */
@media (min-width: 56.01rem) {
  .game-buttons button { padding-inline: 0.3rem; gap: 0.3rem; }
}

/* The sideways layout's panel is narrower still. An upright window that's this short closes up too. */
@media (max-height: 30rem) {
  .stone-buttons { gap: 0.3rem; }
  .stone-buttons button { gap: 0.25rem; }
  .game-buttons button { padding-inline: 0.15rem; gap: 0.15rem; }
}

@media (hover: none) {
  .stone-buttons :global(kbd) { display: none; }
}
