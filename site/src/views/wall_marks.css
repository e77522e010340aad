.wall { min-width: 0; break-inside: avoid }
h3 { margin: 0; font-size: 1rem }
small { color: var(--muted-foreground); font-weight: 400 }
.placed { display: block }
svg { display: block; width: 100%; margin-block: 0.3rem }

.bed { fill: light-dark(#e2dccd, #48443b) }
.edge { fill: none; stroke: var(--primary-text); stroke-width: 1.6 }
circle { fill: var(--card); stroke: var(--primary-text); stroke-width: 1.4 }
.slab { fill: var(--wall) }
