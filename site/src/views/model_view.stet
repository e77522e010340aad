// The floor as a model that can be turned round. It has too many tiles for SVG, so it's on a
// canvas.
import browser
import extra/gestures
import ../drawing/camera { Camera, Lens }
import ../drawing/faces { Face, faces_of }
import ../drawing/layers { middle_of }
import ../drawing/relief { tiles_of }
import ../editor
import ../rules/fixture { Fixture }
import ../rules/units { microns_per_mm }

const radians_per_pixel = 0.007

var camera = Camera {}

pub view ModelTools() {
  <div class="tools">
    <span class="muted">
      "Drag to turn the model. Bright blue ends in a puddle, and red is too steep."
    </span>
    <label>
      <span>"Heights × {@camera.stretch}"</span>
      <input
        type="range"
        aria-label="Stretch the heights"
        min="1"
        max="40"
        value={edit @camera.stretch}
      />
    </label>
  </div>
}

pub view ModelView() {
  var pointers = gestures.Pointers.new()
  var size = (0, 0)
  live tiles = tiles_of(editor.floor)
  live tallest = @tiles.map(it => it.heights.max() else 0).max() else 0
  live lens = @camera.fit(editor.plan.room, @tallest, F64(@size.0), F64(@size.1))

  fn turn(motion: gestures.Motion) {
    @camera.orbit(-motion.dx * radians_per_pixel, motion.dy * radians_per_pixel)
  }

  task repaint {
    restart on @tiles, @lens

    await next_draw()
    canvas = document.element("canvas#model")
    paint(canvas, faces_of(@tiles, @lens), @size)
  }

  <canvas
    id="model"
    tabindex="0"
    role="img"
    aria-label="A model of the floor"
    on.mount={ResizeObserver(_ => @size = (element.client_width, element.client_height))
      .observe(element)}
    on.pointerdown={@pointers.press(event)}
    on.pointermove={if @pointers.move(event) is some(motion) { turn(motion) }}
    on.pointerup={@pointers.lift(event)}
    on.pointercancel={@pointers.cancel(event)}
    on.keydown={if gestures.key(event, F64(@size.0), F64(@size.1)) is some(motion) { turn(motion) }}
  ></canvas>
  for fixture in editor.plan.fixtures if fixture.has_level() {
    <Pin fixture={fixture} lens={@lens}/>
  }
}

view Pin(fixture: Fixture, lens: Lens) {
  live middle = middle_of(fixture.rect)
  live spot = lens.project(@middle.x, @middle.y, fixture.level * microns_per_mm)

  <button
    class="plain pin"
    aria-pressed={editor.selected?.id == fixture.id}
    style.left="{@spot.x}px"
    style.top="{@spot.y}px"
    on.click={editor.select(fixture.id)}
  >
    <strong>{fixture.name}</strong>" +{fixture.level}"
  </button>
}

fn paint(canvas: HTMLCanvasElement, faces: [Face], size: (Int, Int)) {
  density = window.device_pixel_ratio
  canvas.width = (F64(size.0) * density).to_int_clamped(1, 8192)
  canvas.height = (F64(size.1) * density).to_int_clamped(1, 8192)
  pen = canvas.get_context("2d") else return
  pen.scale(density, density)

  // Each face is outlined in a slightly darker paint, which closes the gaps and reads as grout.
  pen.line_width = 0.8
  for face in faces {
    pen.fill_style = face.paint.text()
    pen.stroke_style = face.paint.darker(0.03).text()
    pen.begin_path()
    for corner in face.corners { pen.line_to(corner.x, corner.y) }
    pen.close_path()
    pen.fill()
    pen.stroke()
  }
}
