// The fingers that are on the plan. One drags what it lands on, and two only zoom.
import ./dragging
import ./editor

var down = Set<Int>()
var selected_before: u32? = none

// Whether there's just one, and it landed on a fixture.
pub var is_on_fixture = false

pub live is_pinching = @down.size > 1

// This comes before the finger's press. A second finger takes back all that the first has done.
pub fn land(finger: Int) {
  @down.add(finger)
  @is_on_fixture = false
  if @is_pinching {
    if dragging.is_dragging { editor.drop_trial() }
    editor.select(@selected_before)
  } else {
    @selected_before = editor.selected?.id
  }
}

pub fn press_fixture() { @is_on_fixture = true }

pub fn lift(finger: Int) {
  _ = @down.swap_remove(finger)
  @is_on_fixture = false
}

// A plan that's taken off the screen doesn't hear its fingers lift.
pub fn forget() { (@down, @is_on_fixture) = (Set<Int>(), false) }
