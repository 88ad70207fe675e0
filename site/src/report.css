.report { display: grid; gap: 0.8rem; animation: rise 0.4s both; }

.verdict { display: grid; grid-template-columns: 1fr auto; align-items: center; gap: 0.3rem; }
.verdict h3 { margin: 0; font-size: 1.7rem; }
.verdict .feathers { font-size: 1.5rem; }
.verdict p { grid-column: 1 / -1; margin: 0; font: italic 1.05rem / 1.3 var(--font-heading); }

.feathers { display: inline-flex; }
.feathers span { display: flex; color: color-mix(in oklab, var(--ink), transparent 78%); }
.feathers .earned { color: light-dark(#1b1b27, #ffd75e); }
.feathers :global(svg) { width: 1em; height: 1em; }
.earned :global(svg) { fill: light-dark(#8f9bd0, #9a7a22); }

.tally { display: grid; gap: 0.3rem; margin: 0; }
.tally div { display: flex; justify-content: space-between; gap: 0.5rem; }
.tally dt { display: flex; align-items: center; gap: 0.45rem; color: var(--soft-ink); }
.tally dd { margin: 0; font-weight: 600; white-space: nowrap; }

.key { flex: none; width: 1rem; height: 1rem; border-radius: 5px; }
.stone { background: #7ea6b5; }
.dry { background: repeating-linear-gradient(45deg, #c9c2b6 0 3px, #c5361b 3px 5px); }
.hollow { background: repeating-linear-gradient(-45deg, #0f6f96 0 3px, #ffe9a8 3px 4.5px); }

/* A white cross on the color of the water. */
.out-of-reach {
  --stroke: transparent 42%, #fff 42% 58%, transparent 58%;
  padding: 3px;
  background: linear-gradient(45deg, var(--stroke)) content-box, linear-gradient(-45deg, var(--stroke)) content-box, #0f6f96;
}

.next { display: flex; gap: 0.5rem; }
.next button { flex: 1; min-height: 2.75rem; }

/* With a fourth line the report closes up, so that it needs no more height than with three. */
.report:has(.out-of-reach) { gap: 0.5rem; }
.report:has(.out-of-reach) .tally { gap: 0; line-height: 1.35; }

@keyframes rise {
  from { opacity: 0; translate: 0 0.5rem; }
}

/* The upright and sideways layouts of style.css have less height for the report. */
@media (max-width: 56rem), (max-height: 30rem) {
  .report { gap: 0.4rem; }
  .verdict h3 { font-size: 1.3rem; }
  .tally { gap: 0; }
  .report:has(.out-of-reach) { gap: 0.25rem; }
  .report:has(.out-of-reach) .verdict { gap: 0.1rem; }
  .report:has(.out-of-reach) :is(.verdict p, .tally) { line-height: 1.2; }
}
