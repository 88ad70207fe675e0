circle {
  fill: #ffffff40;
  stroke: #e6fbff;
  stroke-width: 0.03;
  opacity: 0;
  animation: bubble 0.9s ease-in;
}

@keyframes bubble {
  15%, 85% { opacity: 1; }
  to { transform: translateY(var(--rise)); }
}
