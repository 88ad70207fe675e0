.stone-buttons { display: grid; grid-template-columns: 1fr 1.7fr 1fr; gap: 0.5rem; }
.stone-buttons button { min-height: 3rem; padding-inline: 0.4rem; touch-action: manipulation; }
.stone-buttons :global(kbd) { font-size: 0.7rem; }

.game-buttons { display: flex; flex-wrap: wrap; justify-content: space-between; }

@media (max-height: 30rem) {
  .stone-buttons { gap: 0.3rem; }
  .stone-buttons button { gap: 0.25rem; }
  .game-buttons button { padding-inline: 0.3rem; }
}

@media (hover: none) {
  .stone-buttons :global(kbd) { display: none; }
}
