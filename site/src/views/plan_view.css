.floor { fill: none; outline: none; pointer-events: none }
.floor:focus-visible { stroke: var(--primary); stroke-width: calc(var(--unit) * 0.7) }
.reach { fill: transparent }
.knob { fill: #fff; stroke: #102a2a; stroke-width: calc(var(--unit) * 0.22) }

.selection, .blocked {
  fill: none;
  stroke: #102a2a;
  stroke-width: calc(var(--unit) * 0.18);
  stroke-dasharray: calc(var(--unit) * 0.6) calc(var(--unit) * 0.45);
  pointer-events: none;
}

.blocked { fill: rgb(208 52 27 / 0.3); stroke: var(--steep) }
