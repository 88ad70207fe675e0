.crow {
  transition: transform 0.4s ease-in-out;
  pointer-events: none;

  /* A pale edge keeps her clear of a night sky, and of the dark inside the pitcher. */
  filter: drop-shadow(0 0 0.035px #e9dcff);
}

.hovering { transition: transform var(--glide) ease-out; }

.plumage, .tail { fill: #1b1b27; }
.wing { fill: #272a40; }
.far .wing { fill: #14141d; }
.bill { fill: #4a4a58; }
.iris { fill: #f6ecd2; }
.pupil { fill: #101016; }

.legs, .sheen { fill: none; stroke-linecap: round; stroke-linejoin: round; }
.legs { stroke: #2c2a33; stroke-width: 0.1; }
.sheen { stroke: #586496; stroke-width: 0.05; }

.body, .legs { transform-origin: 0.2px -0.75px; transition: transform 0.3s; }
.head { transform-origin: -0.5px -2.5px; transition: transform 0.3s; }
.lower { transform-origin: -1.05px -2.62px; fill: #3a3a46; }
.eye { transform-origin: -0.72px -2.87px; animation: blink 5s infinite; }
.spread { display: none; transform: rotate(20deg) scale(0.9); transform-origin: 0.2px -1.75px; }
.far { transform: translate(-0.45px, -0.1px) rotate(-10deg); }

/* She pants, and peers down at the water now and then. */
.perched .head { animation: peer 6s ease-in-out infinite; }
.perched .lower { transform: rotate(-14deg); }

.hovering .body { transform: rotate(-30deg); }
.hovering .head { transform: rotate(-15deg); }
.hovering .legs { transform: rotate(-60deg) scale(0.8); }
.hovering .folded { display: none; }
.hovering .spread { display: inline; animation: flap 0.3s ease-in-out infinite alternate; }

.drinking .body { transform: rotate(-108deg); animation: drink 3.4s ease-in-out infinite; }
.drinking .head { transform: rotate(18deg); }

@keyframes blink {
  0%, 95%, 100% { transform: none; }
  97% { transform: scaleY(0.1); }
}

@keyframes peer {
  0%, 40%, 100% { transform: none; }
  50%, 85% { transform: rotate(-32deg); }
}

@keyframes flap {
  to { transform: rotate(50deg) scale(1, 0.3); }
}

@keyframes drink {
  0%, 8%, 92%, 100% { transform: rotate(-5deg); }
  25%, 45%, 68% { transform: rotate(-108deg); }
  35%, 56% { transform: rotate(-101deg); }
}
