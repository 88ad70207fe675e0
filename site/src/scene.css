#scene { width: 100%; height: 100%; overflow: visible; user-select: none; }
.leading { cursor: grab; touch-action: none; }
.leading:active { cursor: grabbing; }

.landing {
  fill: #fff6df22;
  stroke: #fff6df;
  stroke-width: 0.05;
  stroke-dasharray: 0.14 0.11;
}

.hint {
  fill: #ffd75e55;
  stroke: #ffd75e;
  stroke-width: 0.07;
  animation: glow 0.9s ease-in-out infinite alternate;
}

.thread {
  fill: none;
  stroke: #e9c56d;
  stroke-width: 0.06;
  stroke-linecap: round;
  stroke-linejoin: round;
}

.held { animation: appear 0.2s; }
.held :global(.edge) { stroke: #fff3df; stroke-width: 0.07; }

@keyframes glow {
  to { opacity: 0.5; }
}

@keyframes appear {
  from { opacity: 0; }
}
