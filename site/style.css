@import "stet/look";

@palette { color: #a8461f; gray: warm }

:root {
  --radius: 12px;
  --font-heading: "Iowan Old Style", "Palatino Linotype", Palatino, Georgia, "Liberation Serif", serif;
  --ink: light-dark(#3a2215, #f6e9d6);
  --soft-ink: light-dark(#66452d, #dcc9bb);
  --paper: light-dark(#fffaeee6, #241f33e6);
  --sand: light-dark(#c99a5b, #57455a);

  /* How long a stone takes to follow a move. */
  --glide: 0.12s;
}

/* On a wide screen the pitcher stands in the middle, with words to its left and buttons to its right. */
.game {
  display: grid;
  grid-template:
    "masthead stage tools" auto
    "brief stage panel" minmax(0, 1fr)
    "ground ground ground" auto
    / minmax(15rem, 1fr) minmax(0, 2.1fr) minmax(17rem, 1fr);
  height: 100dvh;
  min-height: 34rem;
  overflow: hidden;
  color: var(--ink);
}

.backdrop {
  grid-area: 1 / 1 / 3 / -1;
  min-height: 0;
  padding-top: 22dvh;
  background:
    radial-gradient(circle at 33% 19%, light-dark(#fffdf2, #f7ecd0) 0 4.5vmin, light-dark(#fffdf288, #f7ecd030) 4.7vmin, transparent 20vmin),
    linear-gradient(light-dark(#bfdfe2, #24264a), light-dark(#fbefd0, #86607c) 48%, light-dark(#fbe0b0, #d99175) 75%);
}

.masthead { grid-area: masthead; padding: 1.5rem 0 0 2rem; }
.stage { grid-area: stage; z-index: 1; min-height: 0; padding-top: 0.5rem; margin-bottom: -0.5rem; }

.ground {
  grid-area: ground;
  min-height: 8rem;
  background: linear-gradient(var(--sand), color-mix(in oklab, var(--sand), #3b1e0c 14%));
}

@media (prefers-reduced-motion: reduce) {
  * { animation: none !important; transition: none !important; }
}
