/* Lines are sized by --unit, which the <svg> sets, so that they look the same in any room. */
path {
  stroke-linecap: round;
  stroke-linejoin: round;
  /* The slab takes presses, since a path may be redrawn between a finger's arrival and its press. */
  pointer-events: none;
}

.slab { fill: #f1ede4 }
.shading { fill: #000; mix-blend-mode: overlay }
.walls { fill: none; stroke: var(--wall) }
.ruler { fill: var(--muted-foreground) }

.hatch-ground { fill: #ff8a65; opacity: 0.35 }
.hatch-line { fill: var(--steep); opacity: 0.6 }
.chip-ground { fill: #c9a0f0; opacity: 0.3 }
.chip { fill: var(--thin); opacity: 0.8 }
.ripple-ground { fill: #5aa9f0; opacity: 0.8 }
.ripple-line { fill: none; stroke: #fff; stroke-width: 0.1; opacity: 0.7 }

.contour, .arrows, .ridges, .puddle-edge, .steep-edge, .thin-edge { fill: none }
.contour { stroke: #12403c; stroke-opacity: 0.26; stroke-width: calc(var(--unit) * 0.08) }
.arrows { stroke: #12403c; stroke-opacity: 0.5; stroke-width: calc(var(--unit) * 0.11) }
.ridges { stroke: var(--ridge); stroke-width: calc(var(--unit) * 0.26) }
.puddle-edge { stroke: var(--puddle); stroke-width: calc(var(--unit) * 0.28) }
.steep-edge { stroke: var(--steep); stroke-width: calc(var(--unit) * 0.22) }
.thin-edge { stroke: var(--thin); stroke-width: calc(var(--unit) * 0.22) }
