path { fill: none; stroke-linecap: round; stroke-linejoin: round; pointer-events: none }

.drops {
  stroke: #1976d2;
  stroke-opacity: 0.7;
  stroke-width: calc(var(--unit) * 0.36);
  stroke-dasharray: 0.5 7.5;
  animation: run 1600ms linear infinite;
}

.trickle { stroke: #0d47a1; stroke-width: calc(var(--unit) * 0.3) }
.source { stroke: #0d47a1; stroke-width: calc(var(--unit) * 1) }

@keyframes run {
  to { stroke-dashoffset: -8 }
}

@media (prefers-reduced-motion: reduce) {
  .drops { stroke-dasharray: none; stroke-width: calc(var(--unit) * 0.12); animation: none }
}
