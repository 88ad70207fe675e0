.help { width: min(56rem, 100vw - 1.5rem); max-width: none; }
h2 { font-size: 1.6rem; outline: none; }
.parts { display: grid; grid-template-columns: 1.5fr 1fr; gap: 2rem; align-items: start; }
ul { display: grid; gap: 0.6rem; margin: 0; padding-left: 1.1rem; }
button { justify-self: end; }

@media (max-width: 40rem) {
  .parts { grid-template-columns: 1fr; gap: 1rem; }
}

@media (hover: none) {
  .parts { grid-template-columns: 1fr; }
  .parts :global(.shortcuts) { display: none; }
}
