// Moving and stretching a fixture with a pointer. A whole drag is one step of the history.
import ./drawing/outline { Spot }
import ./editor
import ./rules/arranging { Handle, moved, stretched }
import ./rules/fixture { Fixture }
import ./rules/grid { Point }

// `fixture` is as it was when it was grabbed at `from`, by its handle if there is one.
data Drag { pointer: Int, fixture: Fixture, handle: Handle?, from: Spot, shift: Point }

var last_drag: Drag? = none
var refused: Fixture? = none

// A drag ends with its trial, which Escape, Undo or another tab may drop at any time.
live drag: Drag? = if editor.trial_reason == :drag { @last_drag } else { none }

pub live is_dragging = @drag is not none

// Where the pointer wants the fixture, if it can't go there.
pub live blocked: Fixture? = if @is_dragging { @refused } else { none }

pub fn grab(pointer: Int, fixture: Fixture, handle: Handle?, from: Spot) {
  if editor.is_on_trial { return }
  editor.select(fixture.id)
  editor.try_out(editor.plan, :drag)
  @last_drag = Drag { pointer, fixture, handle, from, shift: Point { x: 0, y: 0 } }
  @refused = none
}

pub fn pull(pointer: Int, to: Spot) {
  held = @drag else return
  shift = Spot { x: to.x - held.from.x, y: to.y - held.from.y }.nearest_point()
  if held.pointer != pointer or shift == held.shift { return }
  @last_drag = Drag { ..held, shift }

  var next = copy editor.plan
  wanted = match held.handle {
    some(handle) => stretched(held.fixture, handle.pivot, handle.point.plus(shift), next.room)
    none => moved(held.fixture, held.fixture.rect.corner().plus(shift), next.room)
  }

  next.put(wanted) catch _ {
    @refused = wanted
    return
  }

  @refused = none
  editor.try_out(next, :drag)
}

// If the pointer is over a place that's refused, the fixture stays where it last could be.
pub fn release(pointer: Int) {
  if @drag?.pointer == pointer { editor.keep_trial() }
}

pub fn cancel(pointer: Int) {
  if @drag?.pointer == pointer { editor.drop_trial() }
}
