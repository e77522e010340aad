// The slab seen from above, with its highs in orange and its lows in blue.
import ../drawing/frame { Frame, frame_for }
import ../drawing/slab_map { Extreme, slab_map }
import ../editor
import ../words { height_text }
import ./fixture_picture { Shape, in_drawing_order }
import ./floor_picture { Walls }

pub view SlabPicture() {
  // It shares its tab with the survey's table, so it's small on every screen.
  live frame = frame_for(editor.plan.room, is_small: true)
  live map = slab_map(editor.floor)
  live places = editor.survey.readings().map(it => it.0).filter(it => editor.plan.room.has(it))

  if @map is some(map) {
    is_level = map.lowest.height == map.highest.height
    <figure>
      <svg
        viewBox={@frame.view_box()}
        style.--unit="{@frame.unit}px"
        role="img"
        aria-label="The slab's highs and lows"
      >
        for band in map.bands {
          depth = band.shade.abs()
          <path
            class="band"
            d={band.outline.area}
            fill="oklch({0.95 - 0.2 * depth} {0.01 + 0.12 * depth} {if band.shade < 0.0 { 245 } else { 55 }})"
          />
        }
        for band in map.bands { <path class="band-edge" d={band.outline.edge}/> }
        <path class="cut" d={editor.layers.thin.area}/>
        <Walls frame={@frame}/>
        for fixture in in_drawing_order(editor.plan.fixtures) {
          <Shape fixture={fixture} frame={@frame}/>
        }
        <path class="places" d={@places.map(it => "M{it.x} {it.y}h0").join("")}/>
        if not is_level {
          <Peak extreme={map.highest} frame={@frame}/>
          <Peak extreme={map.lowest} frame={@frame}/>
        }
      </svg>
      <figcaption>
        if is_level {
          "The slab is level, at {height_text(map.lowest.height)}."
        } else {
          "The slab lies from {height_text(map.lowest.height)} to {height_text(map.highest.height)}. "
          "Blue is below zero and orange is above, with a contour every {map.interval} mm."
        }
        if editor.layers.thin.area != "" { " Purple is to be cut." }
      </figcaption>
    </figure>
  }
}

// Its figure is on the side that's toward the middle of the room.
view Peak(extreme: Extreme, frame: Frame) {
  live is_west = 2 * extreme.place.x < frame.room.width

  <g class="peak" transform="translate({extreme.place.x} {extreme.place.y}) scale({frame.unit})">
    <circle r="0.55"/>
    <text
      x={if @is_west { 1.4 } else { -1.4 }}
      y={if 2 * extreme.place.y < frame.room.depth { 2.0 } else { -1.0 }}
      text-anchor={if @is_west { "start" } else { "end" }}
      font-size="1.6"
    >
      {height_text(extreme.height)}
    </text>
  </g>
}
