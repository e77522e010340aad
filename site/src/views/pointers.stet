// All that a mouse, a pen or a finger does on the plan.
//
// - A press on the floor selects nothing, and reads the floor there. A press on a fixture, or on
//   one of its handles, selects that fixture.
// - A drag from a fixture moves it, and a drag from a handle stretches it. It's a trial until it's
//   let go, and then it's one step of the history. A drag from anywhere else pans the plan.
// - A pinch zooms the plan and changes nothing, whatever its fingers land on. The second finger
//   takes back any drag or selection that the first has made.
//
// Zoomable does the panning and the zooming, and knows nothing of fixtures. A mouse or a pen that
// presses a fixture is just kept from it. A finger can't be, since another may join it in a pinch.
// So a finger's events are shared, and this code relies on the order that they come in:
//
// 1. It enters the Stage, where it's counted, and then the plan, where any typing is finished.
// 2. It presses a Draggable or the PressableFloor, which can now tell whether it's in a pinch.
// 3. Zoomable hears of that press, and takes over the finger's moves.
// 4. Each move, and the lift, goes to Zoomable and then to the Stage. If the finger is on a
//    fixture, the Stage puts back whatever Zoomable did, before that's drawn.
// 5. It leaves the Stage, whether it was lifted or canceled, and is no longer counted.
import browser
import page
import extra/zoomable { Zoom, Zoomable }
import ../drawing/frame { Frame }
import ../drawing/outline { Spot }
import ../editor
import ../probe
import ../rules/arranging { Handle, moved, stretched }
import ../rules/fixture { Fixture }
import ../rules/grid { Point }

// Zoomable shrinks a picture to fit, but never enlarges one.
const natural_width = 4000.0

// `fixture` is as it was when it was grabbed at `from`, by its handle if there is one.
data Drag { pointer: Int, fixture: Fixture, handle: Handle?, from: Spot, shift: Point }

var last_drag: Drag? = none
var refused: Fixture? = none

// A drag ends with its trial, which Escape, Undo or another tab may drop at any time.
live drag: Drag? = if editor.trial_reason == :drag { @last_drag } else { none }
live is_dragging = @drag is not none

// Where the pointer wants the fixture, if it can't go there.
pub live blocked: Fixture? = if @is_dragging { @refused } else { none }

var fingers = Set<Int>()
var selected_before_touch: u32? = none

// Whether there's just one finger, and it landed on a fixture.
var is_finger_on_fixture = false

live is_pinching = @fingers.size > 1

// The plan's <svg>, in a frame that pans and zooms it. A drag is followed from here, since a
// finger's moves never reach the fixture that it pressed.
pub view Stage(frame: Frame, children: view()) {
  var zoom = Zoom.new()
  var zoom_at_touch = Zoom.new()

  // Zoomable takes a finger's drag for a pan, and its double tap for a zoom, even on a fixture.
  fn hold_still() {
    if @is_finger_on_fixture { @zoom = @zoom_at_touch }
  }

  <Zoomable
    label="Floor plan"
    fills={true}
    most={4.0}
    zoom={edit @zoom}
    on.mount={forget_fingers()}
    on.pointerenter={
      if not event.touch { return }
      land(event.id)
      @zoom_at_touch = @zoom
    }
    on.pointermove={
      hold_still()
      if @is_dragging and spot_under(frame, event) is some(spot) { pull(event.id, spot) }
    }
    on.pointerup={
      hold_still()
      release(event.id)
    }
    on.pointercancel={cancel(event.id)}
    on.pointerleave={if event.touch { lift(event.id) }}
  >
    <svg
      id="plan"
      viewBox={frame.view_box()}
      width={natural_width}
      height={natural_width * frame.height / frame.width}
      style.--unit="{frame.unit}px"
      class.dragging={@is_dragging}
      role="group"
      aria-label="Fixtures"
      on.pointerenter={if event.touch or event.pen { finish_typing() }}
    >
      children()
    </svg>
  </Zoomable>
}

// A finger can't hover, so a press reads the floor too, and that stays once the finger has gone.
pub view PressableFloor(frame: Frame, children: view()) {
  <g
    on.pointerdown={
      if not editor.is_on_trial and not @is_pinching { editor.select(none) }
      probe.move_to(spot_under(frame, event))
    }
    on.pointermove={probe.move_to(spot_under(frame, event))}
    on.pointerleave={if not event.touch { probe.move_to(none) }}
  >
    children()
  </g>
}

// The empty handler isn't idle. An element that handles both a press and its moves keeps that
// pointer until it's let go. So a mouse's drag goes on outside the plan, and ends there.
pub view Draggable(frame: Frame, fixture: Fixture, handle: Handle?, children: view(), ...g) {
  <g
    on.pointerdown={
      if event.touch and @is_pinching { return }
      if event.touch { @is_finger_on_fixture = true } else { event.stop_propagation() }
      if event.button == 0 and spot_under(frame, event) is some(spot) {
        grab(event.id, fixture, handle, spot)
      }
    }
    on.pointermove={}
    ...
  >
    children()
  </g>
}

fn spot_under(frame: Frame, event: PointerEvent) -> Spot? {
  box = try page.rect("#plan")
  frame.spot_under(event.client_x - box.x, event.client_y - box.y, box.width, box.height)
}

// A press may change the selection, which would take a field away with what's been typed in it.
// Only a mouse's press makes the field report that first.
fn finish_typing() {
  if document.query_selector("input:focus") is some(field) { field.blur() }
}

fn grab(pointer: Int, fixture: Fixture, handle: Handle?, from: Spot) {
  if editor.is_on_trial { return }
  editor.select(fixture.id)
  editor.try_out(editor.plan, :drag)
  @last_drag = Drag { pointer, fixture, handle, from, shift: Point { x: 0, y: 0 } }
  @refused = none
}

fn pull(pointer: Int, to: Spot) {
  held = @drag else return
  shift = Spot { x: to.x - held.from.x, y: to.y - held.from.y }.nearest_point()
  if held.pointer != pointer or shift == held.shift { return }
  @last_drag = Drag { ..held, shift }

  var next = copy editor.plan
  wanted = match held.handle {
    some(handle) => stretched(held.fixture, handle.pivot, handle.point.plus(shift), next.room)
    none => moved(held.fixture, held.fixture.rect.corner().plus(shift), next.room)
  }

  next.put(wanted) catch _ {
    @refused = wanted
    return
  }

  @refused = none
  editor.try_out(next, :drag)
}

// If the pointer is over a place that's refused, the fixture stays where it last could be.
fn release(pointer: Int) {
  if @drag?.pointer == pointer { editor.keep_trial() }
}

fn cancel(pointer: Int) {
  if @drag?.pointer == pointer { editor.drop_trial() }
}

// A second finger takes back all that the first has done.
fn land(finger: Int) {
  @fingers.add(finger)
  @is_finger_on_fixture = false
  if @is_pinching {
    if @is_dragging { editor.drop_trial() }
    editor.select(@selected_before_touch)
  } else {
    @selected_before_touch = editor.selected?.id
  }
}

fn lift(finger: Int) {
  _ = @fingers.swap_remove(finger)
  @is_finger_on_fixture = false
}

// A plan that's taken off the screen doesn't hear its fingers lift.
fn forget_fingers() { (@fingers, @is_finger_on_fixture) = (Set<Int>(), false) }
