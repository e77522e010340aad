.drain-ring { stroke: #fff; stroke-width: 0.22 }
.grate { fill: #e9eef0 }
.slots { stroke: #27343a; stroke-width: 0.2; stroke-linecap: round }

.channel-ring { stroke: #fff; stroke-width: calc(var(--unit) * 2.3); stroke-linecap: round }
.channel { stroke-width: calc(var(--unit) * 1.9); stroke-linecap: round }
.channel-grate { stroke: #e9eef0; stroke-width: calc(var(--unit) * 1.15); stroke-linecap: round }

.channel-slots {
  stroke: #27343a;
  stroke-width: calc(var(--unit) * 0.7);
  stroke-dasharray: calc(var(--unit) * 0.2) calc(var(--unit) * 0.35);
}

.coping { fill: #f6f0e1; stroke: #9a8d72; stroke-width: calc(var(--unit) * 0.12) }
.water { fill: #177a86; stroke: #0f5d68; stroke-width: calc(var(--unit) * 0.2) }
.block { fill: var(--wall); stroke: var(--wall); stroke-width: calc(var(--unit) * 0.1) }
.sill { fill: #dcb06a; stroke: #7a5a22; stroke-width: calc(var(--unit) * 0.12) }

.label { font-weight: 650; pointer-events: none }
.figure { font-weight: 400 }
.outside { fill: var(--foreground) }
.on-block, .on-water { fill: #fff }

.on-floor, .on-water {
  paint-order: stroke;
  stroke-width: 0.32em;
  stroke-linejoin: round;
}

.on-floor { fill: #16302f; stroke: rgb(255 255 255 / 0.85) }
.on-water { stroke: #177a86 }
