.shelf { width: min(62rem, 100vw - 1rem); max-width: none; }
header { display: flex; align-items: center; justify-content: space-between; }
footer { display: flex; flex-wrap: wrap; align-items: center; justify-content: center; gap: 0.5rem 1rem; }
footer p { margin: 0; font: italic 1rem var(--font-heading); }
h2 { font-size: 1.6rem; }

.pitchers {
  display: grid;
  grid-template-columns: repeat(auto-fill, minmax(clamp(6rem, 12vw, 9rem), 1fr));
  row-gap: 0.8rem;
}

.choice {
  display: grid;
  grid-template: auto 1fr auto / 100%;
  justify-items: center;
  gap: 0.3rem;
  height: auto;
  padding: 0.6rem 0;
  border: 0;
  border-radius: var(--radius);
  text-align: center;
  white-space: normal;
}

.choice:hover, .choice[aria-current="true"] { background: color-mix(in oklab, var(--sand), transparent 75%); }

/* The borders of a row join up into the plank that it stands on. */
.choice > svg { width: 100%; height: clamp(5rem, 10vw, 7.5rem); overflow: visible; border-bottom: 0.45rem solid #8a5a33; }
.choice :global(.surface) { animation: none; }
.name { padding-inline: 0.3rem; font: 1rem / 1.15 var(--font-heading); }
