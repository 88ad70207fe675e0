.pebble { --stone: #9aa0a6; }
.tint-1 { --stone: #c9b795; }
.tint-2 { --stone: #8796ab; }
.tint-3 { --stone: #b8988a; }
.tint-4 { --stone: #93a184; }
.tint-5 { --stone: #d6d0c4; }
.tint-6 { --stone: #9d8fa5; }

.pebble, .edge, .lit { transition: transform var(--glide) ease-out; }

.edge {
  fill: color-mix(in oklab, var(--stone), #23202b 24%);
  stroke: color-mix(in oklab, var(--stone), #23202b 68%);
  stroke-width: 0.04;
}

.face { fill: var(--stone); }

.specks {
  stroke: color-mix(in oklab, var(--stone), #23202b 32%);
  stroke-width: 0.055;
  stroke-linecap: round;
}
