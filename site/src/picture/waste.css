#hollow-hatching rect { fill: #ffe9a8; }
#dry-hatching rect { fill: #c5361b; }

.hollow, .dry { opacity: 0.75; animation: show 0.6s 0.3s backwards; }

@keyframes show {
  from { opacity: 0; }
}
