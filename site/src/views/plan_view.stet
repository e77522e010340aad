// The plan that the tiler works on, and what the keys do there. pointers.stet has what a mouse or a
// finger does.
import ../drawing/frame { frame_for }
import ../editor
import ../probe
import ../rules/arranging { handles_of, moved }
import ../rules/fixture { Fixture }
import ../rules/grid { Point }
import ../words { metres }
import ./finding_marks { FindingMarks }
import ./fixture_picture { Label, Shape, in_drawing_order }
import ./floor_picture { Ground, Walls }
import ./pointers { Draggable, PressableFloor, Stage }
import ./water { RunningWater, Trickle }

const phone = "(max-width: 36rem)"

var is_on_phone = Window.matches_media(phone)
live frame = frame_for(editor.plan.room, is_small: @is_on_phone)

task follow_window {
  loop {
    await Window.wait_for(["resize"])
    @is_on_phone = Window.matches_media(phone)
  }
}

pub view PlanView(is_wet: Bool) {
  live fixtures = in_drawing_order(editor.plan.fixtures)

  <Stage frame={@frame}>
    <PressableFloor frame={@frame}>
      <Ground frame={@frame} shows_arrows={not is_wet}/>
      if is_wet { <RunningWater/> }
      <Trickle/>
      <Walls frame={@frame}/>
    </PressableFloor>
    <FloorForKeys/>
    for fixture in @fixtures { <Piece fixture={fixture}/> }
    for fixture in @fixtures { <Label fixture={fixture} frame={@frame}/> }
    <FindingMarks frame={@frame}/>
    if editor.selected is some(fixture) {
      <Halo class="selection" fixture={fixture} reach={1.0}/>
      for i, handle in handles_of(fixture) key i {
        <Draggable class="handle" frame={@frame} fixture={fixture} handle={handle}>
          <circle class="reach" cx={handle.point.x} cy={handle.point.y} r={1.5 * @frame.unit}/>
          <circle class="knob" cx={handle.point.x} cy={handle.point.y} r={0.6 * @frame.unit}/>
        </Draggable>
      }
    }

    if pointers.blocked is some(fixture) { <Halo class="blocked" fixture={fixture} reach={0.8}/> }
  </Stage>
}

// Only Tab reaches this. A press has to leave the focus with Zoomable, whose keys need it.
view FloorForKeys() {
  <rect
    class="floor"
    width={editor.plan.room.width}
    height={editor.plan.room.depth}
    role="application"
    tabindex="0"
    aria-label="The floor"
    on.keydown={if take_arrow(event) is some((way, steps)) { probe.walk(way, steps) }}
    on.blur={probe.move_to(none)}
  />
}

view Piece(fixture: Fixture) {
  <Draggable
    id="fixture-{fixture.id}"
    class="piece"
    frame={@frame}
    fixture={fixture}
    handle={none}
    role="button"
    tabindex="0"
    aria-label="{fixture.name} on the plan"
    aria-description="{metres(fixture.rect.left)} from the west wall, {metres(fixture.rect.top)} from the north wall"
    aria-pressed={editor.selected?.id == fixture.id}
    on.focus={if not editor.is_on_trial { editor.select(fixture.id) }}
    on.keydown={
      if event.key is "Enter" | " " { go_to_fields(event, fixture) } else { nudge(event, fixture) }
    }
  >
    <Halo class="reach" fixture={fixture} reach={if fixture.kind.is_solid { 0.4 } else { 1.5 }}/>
    <Shape fixture={fixture} frame={@frame}/>
  </Draggable>
}

// An outline round a fixture, where `reach` says how far out it is.
view Halo(fixture: Fixture, reach: F64, ...rect) {
  live gap = reach * @frame.unit * if fixture.kind.is_solid { 1.0 } else { 2.1 }
  live (width, height) =
    (F64(fixture.rect.width()) + 2.0 * @gap, F64(fixture.rect.depth()) + 2.0 * @gap)
  live is_round = fixture.kind == :round_pool

  <rect
    x={F64(fixture.rect.left) - @gap}
    y={F64(fixture.rect.top) - @gap}
    width={@width}
    height={@height}
    rx={if @is_round { @width / 2.0 } else { @gap }}
    ry={if @is_round { @height / 2.0 } else { @gap }}
    ...
  />
}

// Tab would select each of the other fixtures on its way there.
fn go_to_fields(event: KeyEvent, fixture: Fixture) {
  event.prevent_default()
  editor.select(fixture.id)
  Window.focus("inspector")
}

fn nudge(event: KeyEvent, fixture: Fixture) {
  (way, steps) = take_arrow(event) else return
  if editor.is_on_trial { return }
  shift = Point { x: way.x * steps, y: way.y * steps }
  editor.select(fixture.id)
  editor.alter(fixture.id, it => moved(it, it.rect.corner().plus(shift), editor.plan.room))
}

// An arrow key goes 10 cm, or with Shift half a metre. It stops here, so that it doesn't also pan
// the plan.
fn take_arrow(event: KeyEvent) -> (Point, Int)? {
  way = match event.key {
    "ArrowLeft" => Point { x: -1, y: 0 }
    "ArrowRight" => Point { x: 1, y: 0 }
    "ArrowUp" => Point { x: 0, y: -1 }
    "ArrowDown" => Point { x: 0, y: 1 }
    else => return none
  }

  event.prevent_default()
  event.stop_propagation()
  (way, if event.shift { 5 } else { 1 })
}
