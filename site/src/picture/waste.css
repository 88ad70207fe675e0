#hollow-hatching rect { fill: #ffe9a8; }
#dry-hatching rect { fill: #c5361b; }

.hollow, .dry { opacity: 0.75; }
.out-of-reach { stroke: #fff; stroke-width: 0.13; stroke-linecap: round; }
.hollow, .dry, .out-of-reach { animation: show 0.6s 0.3s backwards; }

@keyframes show {
  from { opacity: 0; }
}
