.shadow { fill: #3b1e0c; opacity: 0.22; }
.clay { fill: #ad522b; }
.clay-light { fill: #d2743f; }
.clay-edge { fill: none; stroke: #6e2f18; stroke-width: 0.12; }
.foot { fill: #5a2715; }
.glaze { stroke: #3f1d13; stroke-width: 0.4; }
.band { stroke: #3f1d13; stroke-width: 0.42; }
.zigzag { fill: none; stroke: #f3d3a0; stroke-width: 0.05; }
.handle, .handle-light { fill: none; stroke-linecap: round; }
.handle { stroke: #6e2f18; stroke-width: 0.62; }
.handle-light { stroke: #c4663a; stroke-width: 0.48; }

.inside { fill: #35201b; stroke: #f0bd8a; stroke-width: 0.2; paint-order: stroke; }
.dots { fill: #f0bd8a; opacity: 0.2; }

.falling { animation: fall calc(0.16s + var(--fall) * 0.035s) cubic-bezier(0.5, 0, 0.9, 0.7); }

.over { pointer-events: none; }
.tide { transition: transform 0.6s cubic-bezier(0.6, 0, 0.4, 1.3); }
.deep { fill: #0f6f96; opacity: 0.9; }
.water { fill: #2fb6dd; opacity: 0.28; }

.surface {
  fill: none;
  stroke: #c9f4ff;
  stroke-width: 0.07;
  animation: lap 2.6s linear infinite;
}

.mark {
  stroke: #ffd75e;
  stroke-width: 0.08;
  stroke-dasharray: 0.2 0.13;
}

@keyframes fall {
  from { transform: translateY(calc(var(--fall) * -1px)); }
}

@keyframes lap {
  to { transform: translateX(2px); }
}
