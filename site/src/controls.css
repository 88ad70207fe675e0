.stone-buttons { display: grid; grid-template-columns: 1fr 1.7fr 1fr; gap: 0.5rem; }
.stone-buttons button { min-height: 3rem; padding-inline: 0.4rem; touch-action: manipulation; }
.stone-buttons :global(kbd) { font-size: 0.7rem; }

.game-buttons { display: flex; justify-content: space-between; }

@media (hover: none) {
  .stone-buttons :global(kbd) { display: none; }
}
