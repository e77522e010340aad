// The floor seen from above. These views go inside an <svg> whose unit is one step of the grid.
import ../drawing/frame { Frame, hue_of, wall_thickness }
import ../editor

pub view Ground(frame: Frame, shows_arrows: Bool = true) {
  live layers = editor.layers
  live stripe = frame.unit * 1.1

  <defs>
    <pattern
      id="hatching"
      width={@stripe}
      height={@stripe}
      patternUnits="userSpaceOnUse"
      patternTransform="rotate(45)"
    >
      <rect class="hatch-ground" width={@stripe} height={@stripe}/>
      <rect class="hatch-line" width={@stripe * 0.36} height={@stripe}/>
    </pattern>
    <pattern id="ripples" width={@stripe * 2.0} height={@stripe} patternUnits="userSpaceOnUse">
      <rect class="ripple-ground" width={@stripe * 2.0} height={@stripe}/>
      <path class="ripple-line" d="M0 .5q.5 -.45 1 0t1 0" transform="scale({@stripe})"/>
    </pattern>
    <pattern id="chippings" width={@stripe} height={@stripe} patternUnits="userSpaceOnUse">
      <rect class="chip-ground" width={@stripe} height={@stripe}/>
      <circle class="chip" cx={@stripe / 2.0} cy={@stripe / 2.0} r={@stripe * 0.2}/>
    </pattern>
  </defs>
  <rect class="slab" width={frame.room.width} height={frame.room.depth}/>
  for catchment in @layers.catchments {
    <path
      class="catchment"
      d={catchment.outline.area}
      fill="oklch(0.945 0.032 {hue_of(editor.plan, catchment.drain)})"
    />
  }

  // Each contour shades all that's below it, so the floor darkens toward its drains.
  <g class="shading" fill-opacity={1.7 / F64(@layers.contours.size + 2)}>
    for contour in @layers.contours { <path d={contour.outline.area}/> }
  </g>
  <path class="puddle" d={@layers.puddles.area} fill="url(#ripples)"/>
  <path class="steep" d={@layers.steep.area} fill="url(#hatching)"/>
  <path class="thin" d={@layers.thin.area} fill="url(#chippings)"/>
  for contour in @layers.contours { <path class="contour" d={contour.outline.edge}/> }

  if shows_arrows { <path class="arrows" d={@layers.arrows}/> }
  <path class="ridges" d={@layers.ridges}/>
  <path class="puddle-edge" d={@layers.puddles.edge}/>
  <path class="steep-edge" d={@layers.steep.edge}/>
  <path class="thin-edge" d={@layers.thin.edge}/>
}

// The walls, with a tick and a number at each metre.
pub view Walls(frame: Frame) {
  live (width, depth) = (F64(frame.room.width), F64(frame.room.depth))
  live outside = -wall_thickness - 0.9 * frame.unit

  <rect
    class="walls"
    x={-wall_thickness / 2.0}
    y={-wall_thickness / 2.0}
    width={@width + wall_thickness}
    height={@depth + wall_thickness}
    stroke-width={wall_thickness}
  />
  <g class="ruler" font-size={1.25 * frame.unit} aria-hidden="true">
    for metre in 0..=frame.room.width / 10 {
      <text x={metre * 10} y={@outside} text-anchor="middle">"{metre}"</text>
    }
    for metre in 0..=frame.room.depth / 10 {
      <text x={@outside} y={metre * 10} text-anchor="end" dy=".35em">"{metre}"</text>
    }
  </g>
}
