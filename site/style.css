@import "stet/look";

@palette { color: #0f766e; gray: warm }

/* The plan's own colours, which the legend and the findings share. */
:root {
  --wall: light-dark(#3d4a4d, #64767a);
  --ridge: #5b4630;
  --puddle: #1565c0;
  --steep: #d0341b;
  --step: #a15c00;
  --thin: #7b2fbe;
}

/* The tables hold short figures, so their rows are closer than usual and their columns share the width. */
.app table { --row-background: var(--card); width: 100% !important; min-width: 0 !important; font-size: 0.875rem }
.app :is(th, td) { height: auto; padding-block: 0.3rem; background: var(--card) }
.app .wall :is(th, td, col) { width: 16.66% !important; padding-inline: 0.15rem }
.app .wall :is(th, td, col):nth-child(3n + 1) { width: 25% !important }
