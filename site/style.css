@import "stet/look";

@palette { color: #a8461f; gray: warm }

:root {
  --radius: 12px;
  --font-size: 15px;
  --font-heading: "Iowan Old Style", "Palatino Linotype", Palatino, Georgia, "Liberation Serif", serif;
  --ink: light-dark(#3a2215, #f6e9d6);
  --soft-ink: light-dark(#66452d, #dcc9bb);
  --paper: light-dark(#fffaee, #2a2439);
  --sand: light-dark(#c99a5b, #8a7190);
  --earth: light-dark(#8f6038, #4d3c52);

  /* How long a stone takes to follow a move. */
  --glide: 0.12s;
}

button:not(.primary, .ghost, .plain) { background-color: color-mix(in oklab, var(--sand), transparent 75%); }

dialog { background: var(--paper); }
h2, h3 { font-family: var(--font-heading); }

/*
  The page has three layouts.

    wide        Over 56rem wide and over 30rem high.
    sideways    Up to 30rem high, and over 34rem wide, as a phone on its side is.
    upright     Any other window, such as a phone's or a tablet's.

  A media query can't use a variable, so bank.css, controls.css and report.css repeat these limits. Change them all together. A limit that ends in .01 means "over".
*/

/* In the wide layout, the pitcher stands in the middle, with words to its left and buttons to its right. */
.game {
  display: grid;
  grid-template:
    "masthead stage tools" auto
    "brief stage panel" minmax(0, 1fr)
    "ground ground ground" auto
    / minmax(15rem, 1fr) minmax(0, 2.1fr) minmax(19.5rem, 1fr);
  height: 100dvh;
  min-height: 34rem;
  overflow: hidden;
  position: relative;
  isolation: isolate;
  color: var(--ink);
}

.backdrop {
  grid-area: 1 / 1 / 3 / -1;
  z-index: -1;
  min-height: 0;
  padding-top: 22dvh;
  background: linear-gradient(light-dark(#bfdfe2, #383a6b), light-dark(#fbefd0, #86607c) 48%, light-dark(#fbe0b0, #d99175) 75%);
}

/* It keeps to the pitcher's part of the grid, since words can't be read against the moon. */
.sun {
  grid-area: stage;
  position: absolute;
  left: max(18%, 5vmin + 1rem);
  top: 19%;
  z-index: -1;
  width: 9vmin;
  height: 9vmin;
  translate: -50% -50%;
}

.sun::before {
  content: "";
  position: absolute;
  inset: -15.5vmin;
  background: radial-gradient(circle, light-dark(#fffdf2, #f7ecd0) 0 4.5vmin, light-dark(#fffdf288, #f7ecd030) 4.7vmin, transparent 20vmin);
}

.masthead { grid-area: masthead; padding: 1.5rem 0 0 2rem; }
.masthead h1 { font-size: 1.15rem; font-style: italic; letter-spacing: 0; color: var(--soft-ink); }

.tools { grid-area: tools; place-self: start end; z-index: 2; display: flex; align-items: start; gap: 0.4rem; padding: 1.2rem 1.5rem 0 0; }
.game .tools > button { background: var(--paper); }

.brief { grid-area: brief; padding: 0.5rem 0 0 2rem; }
.brief h2 { font-size: clamp(1.6rem, 2.7vw, 2.6rem); line-height: 1.1; }
.story { margin: 0.6rem 0 1.4rem; max-width: 19rem; font: 1.1rem / 1.4 var(--font-heading); color: var(--soft-ink); }

.gauge { display: grid; gap: 0.35rem; max-width: 17rem; margin: 0; }
.gauge div { display: flex; align-items: baseline; justify-content: space-between; gap: 0.5rem; border-top: 1px solid color-mix(in oklab, var(--ink), transparent 80%); padding-top: 0.35rem; }
.gauge dt { color: var(--soft-ink); }
.gauge dd { margin: 0; font-weight: 600; font-variant-numeric: tabular-nums; white-space: nowrap; }

.panel {
  grid-area: panel;
  place-self: end start;
  z-index: 2;
  display: grid;
  grid-template-columns: minmax(0, 1fr);
  gap: 0.8rem;
  width: min(100% - 1.5rem, 21rem);
  margin-bottom: 1.5rem;
  padding: 1rem;
  border-radius: 18px;
  background: var(--paper);
  box-shadow: 0 6px 24px #3b1e0c22;
}

.news { min-height: 2.7em; margin: 0; font: 1.05rem / 1.35 var(--font-heading); }
.news.refusal { color: light-dark(#a3250f, #ffb09a); }

/* The crow flies right up to its edges, so it mustn't overlap any words. */
.stage { grid-area: stage; z-index: 1; min-height: 0; margin-bottom: -0.7rem; }

/* The shore is the bank's whole cell of the grid, and the ground is the earth that's drawn in it. They only differ in the sideways layout. */
.shore { grid-area: ground; }

.ground {
  min-height: 7rem;
  padding: 1.3rem 0.5rem 0.6rem;
  background: linear-gradient(var(--earth), color-mix(in oklab, var(--earth), #2b1508 25%));
  border-top: 0.3rem solid color-mix(in oklab, var(--earth), var(--sand) 55%);
}

@media (prefers-reduced-motion: reduce) {
  * { animation: none !important; transition: none !important; }
}

/* In the upright layout, everything is in one column, with the buttons under the thumbs. The names go beside the tools, which leaves the crow room to hover under the figures. */
@media (max-width: 56rem) and (min-height: 30.01rem), (max-width: 34rem) {
  .game {
    grid-template:
      "masthead tools" auto
      "name tools" auto
      "gauge gauge" auto
      "stage stage" minmax(0, 1fr)
      "ground ground" auto
      "panel panel" auto
      / minmax(0, 1fr) auto;
  }

  .backdrop { grid-area: 1 / 1 / 5 / -1; padding-top: 38dvh; }
  .sun { left: 12%; top: max(32%, 5vmin + 0.5rem); }
  .masthead { padding: 0.3rem 0 0 1rem; }
  .masthead h1 { margin: 0; font-size: 0.8rem; line-height: 1.2; }
  .tools { padding: 0.4rem 0.6rem 0 0; }
  .brief { display: contents; }
  .brief h2 { grid-area: name; margin: 0 0.3rem 0 1rem; font-size: clamp(0.95rem, 11.5vw - 1.5rem, 1.4rem); }
  .story { display: none; }
  .gauge { grid-area: gauge; display: flex; justify-content: space-between; max-width: 30rem; margin: 0.3rem 1rem 0; font-size: 0.85rem; line-height: 1.25; }
  .gauge div { display: block; border: 0; padding: 0; }
  .ground { min-height: 0; padding: 0.9rem 0.2rem 0.3rem; }
  .game:has(.report) .bank { display: none; }
  .panel { width: 100%; margin: 0; padding: 0.6rem 0.8rem 0.7rem; gap: 0.4rem; border-radius: 0; }
  .news { font-size: 1rem; line-height: 1.25; min-height: 2.5em; }
}

/* The sideways layout has no height to spare, so the bank moves beside the pitcher. A window that's too narrow for that stays upright, and scrolls. */
@media (max-height: 30rem) and (min-width: 34.01rem) {
  .game {
    grid-template:
      "brief stage tools" auto
      "ground stage panel" minmax(0, 1fr)
      / minmax(11rem, 1fr) minmax(0, 1.1fr) minmax(16rem, 1fr);
    min-height: 20rem;
  }

  .masthead, .story { display: none; }
  .brief { padding: 0.5rem 0 0.4rem 0.8rem; }
  .brief h2 { margin-bottom: 0.3rem; font-size: 1.2rem; }
  .gauge { margin-right: 0.4rem; gap: 0.1rem; line-height: 1.25; }
  .gauge div { padding-top: 0.1rem; }
  .tools { padding: 0.4rem 0.6rem 0 0; }
  .stage { margin: 0; padding: 0 0 0.4rem; }

  /* bank.css measures its stones against the shore. The ground can't be that container, since its height comes from the stones. */
  .shore { container-type: size; display: grid; align-content: end; }
  .ground { min-height: 0; padding: 0.3rem; border-top-right-radius: 18px; }
  .panel { justify-self: center; width: calc(100% - 0.5rem); margin-bottom: 0.4rem; padding: 0.6rem; gap: 0.4rem; }
}
