// Draws drains, doors, pools and blocks on the plan, with their names.
import ../drawing/frame { Frame, hue_of, wall_thickness }
import ../drawing/layers { middle_of }
import ../drawing/outline { Spot }
import ../editor
import ../rules/fixture { Fixture }
import ../rules/grid { Compass, Rect }
import ../words { area_text }

// Pools go under blocks, and both go under the drains and doors.
pub fn in_drawing_order(fixtures: [Fixture]) -> List<Fixture> {
  fixtures.sorted_by(it => (not it.is_pool(), it.kind != :block))
}

pub view Shape(fixture: Fixture, frame: Frame) {
  live rect = fixture.rect
  live middle = middle_of(@rect)
  live (width, depth) = (F64(@rect.width()), F64(@rect.depth()))
  live line = "M{@rect.left} {@rect.top}L{@rect.right} {@rect.bottom}"
  live hue = hue_of(editor.plan, fixture.id)

  match fixture.kind {
    :round_drain => <g transform="translate({@middle.text()}) scale({frame.unit})">
      <circle class="drain-ring" r="1.55" fill="oklch(0.55 0.12 {@hue})"/>
      <circle class="grate" r="1.05"/>
      <path class="slots" d="M-.5 -.45h1M-.7 0h1.4M-.5 .45h1"/>
    </g>
    :channel => {
      <path class="channel-ring" d={@line}/>
      <path class="channel" d={@line} stroke="oklch(0.55 0.12 {@hue})"/>
      <path class="channel-grate" d={@line}/>
      <path class="channel-slots" d={@line}/>
    }
    :door => <Door rect={@rect}/>
    :pool => {
      <rect class="coping" x={@rect.left} y={@rect.top} width={@width} height={@depth}/>
      <rect
        class="water"
        x={F64(@rect.left) + min(1.2, @width / 4.0)}
        y={F64(@rect.top) + min(1.2, @depth / 4.0)}
        width={max(@width - 2.4, @width / 2.0)}
        height={max(@depth - 2.4, @depth / 2.0)}
        rx="0.6"
      />
    }
    :round_pool => {
      // The coping is a little large, to hide the steps that the grid makes of a curve.
      <ellipse
        class="coping"
        cx={@middle.x}
        cy={@middle.y}
        rx={@width / 2.0 + 0.6}
        ry={@depth / 2.0 + 0.6}
      />
      <ellipse
        class="water"
        cx={@middle.x}
        cy={@middle.y}
        rx={max(@width / 2.0 - 0.8, 0.3)}
        ry={max(@depth / 2.0 - 0.8, 0.3)}
      />
    }
    :block => <rect class="block" x={@rect.left} y={@rect.top} width={@width} height={@depth}/>
  }
}

// The way out of the room through a door.
table outward(wall: Compass) -> Spot {
  :north => Spot { x: 0.0, y: -1.0 }
  :east  => Spot { x: 1.0, y: 0.0 }
  :south => Spot { x: 0.0, y: 1.0 }
  :west  => Spot { x: -1.0, y: 0.0 }
}

view Door(rect: Rect) {
  live way = outward(rect.wall())

  <path
    class="sill"
    d="M{rect.left} {rect.top}L{rect.right} {rect.bottom}l{@way.x * wall_thickness} {@way.y * wall_thickness}l{-rect.width()} {-rect.depth()}z"
  />
}

pub view Label(fixture: Fixture, frame: Frame) {
  live middle = middle_of(fixture.rect)
  live size = 1.5 * frame.unit

  <g class="label" font-size={@size} text-anchor="middle" aria-hidden="true">
    match fixture.kind {
      :door => {
        way = outward(fixture.rect.wall())
        distance = wall_thickness + 3.7 * frame.unit
        <text
          class="outside"
          dy=".35em"
          transform="translate({@middle.x + way.x * distance} {@middle.y + way.y * distance}) rotate({90.0 * way.x})"
        >
          "{fixture.name} "<tspan class="figure">"+{fixture.level}"</tspan>
        </text>
      }
      :block => if F64(fixture.rect.width()) > 0.6 * @size * F64(fixture.name.char_count())
          and F64(fixture.rect.depth()) > @size {
        <text class="on-block" x={@middle.x} y={@middle.y} dy=".35em">{fixture.name}</text>
      }
      :pool | :round_pool => <text class="on-water" x={@middle.x} y={@middle.y} dy="-.2em">
        {fixture.name}
        <tspan class="figure" x={@middle.x} dy="1.25em">"edge +{fixture.level}"</tspan>
      </text>
      :round_drain | :channel => {
        // The label goes on whichever side has room for it.
        is_below = F64(frame.room.depth - fixture.rect.bottom) > 6.0 * frame.unit
        y = if is_below {
          F64(fixture.rect.bottom) + 3.3 * frame.unit
        } else {
          F64(fixture.rect.top) - 4.2 * frame.unit
        }
        x = max(min(@middle.x, F64(frame.room.width) - 5.0 * frame.unit), 5.0 * frame.unit)
        <text class="on-floor" x={x} y={y}>
          "{fixture.name} "<tspan class="figure">"+{fixture.level}"</tspan>
          <tspan class="figure" x={x} dy="1.2em">
            {area_text(editor.areas.by_drain.get(fixture.id) else 0)}
          </tspan>
        </text>
      }
    }
  </g>
}
