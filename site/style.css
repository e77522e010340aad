@import "stet/look";

@palette { color: #0f766e; gray: warm }

/* The plan's own colours, which the legend and the findings share. */
:root {
  --wall: light-dark(#3d4a4d, #64767a);
  --ridge: #5b4630;
  --puddle: #1565c0;
  --steep: #d0341b;
  --step: #a15c00;
}
