import test_tabs { BrowserTab, css, open_blank_tab, open_tab }
import ../examples { Example }
import ../testing/builders { drain, plan_of, rect, thing }
import ../testing/pages { mortar, open_with, point_to, saved_fixture, saved_plan }
import ../testing/rooms { corridor, corridor_to_pool, small_spa }

with test_tabs

// Drags from one place to another, and keeps the button down.
fn hold_and_move(tab: BrowserTab, from: (Int, Int), to: (Int, Int)) {
  point_to(tab, from.0, from.1)
  tab.pointer_down()
  point_to(tab, to.0, to.1)
}

test "a click selects a fixture without moving it, and leaves nothing to undo" {
  tab = open_with(small_spa())
  tab.click("Pool on the plan")
  expect tab.count(css(".handle")) == 4 and tab.is_disabled("Undo")
  point_to(tab, 20, 15)
  tab.pointer_down()
  tab.pointer_up()
  expect tab.count(css(".handle")) == 0
}

test "the floor is reshaped during a drag, which is saved as one step when it ends" {
  tab = open_with(small_spa())
  expect tab.attribute(css("path.steep"), "d") == ""
  hold_and_move(tab, (10, 10), (15, 8))
  point_to(tab, 25, 8)
  expect tab.attribute(css("path.steep"), "d") != "" and saved_plan(tab) == small_spa()
  tab.pointer_up()
  expect saved_fixture(tab, 1).rect == rect(25, 8, 0, 0) and saved_fixture(tab, 2).level == 70

  tab.click("Undo")
  expect saved_plan(tab) == small_spa() and tab.is_disabled("Undo")
  tab.click("Redo")
  tab.reload()
  expect tab.attribute(css("path.steep"), "d") != ""
}

test "a handle stretches a pool" {
  tab = open_with(small_spa())
  tab.click("Pool on the plan")
  hold_and_move(tab, (30, 20), (22, 14))
  tab.pointer_up()
  expect saved_fixture(tab, 2).rect == rect(22, 0, 18, 14)
}

test "a drain that's dropped in a pool stays where it last could be" {
  tab = open_with(small_spa())
  hold_and_move(tab, (10, 10), (29, 10))
  point_to(tab, 35, 10)
  expect tab.count(css(".blocked")) == 1
  tab.pointer_up()
  expect saved_fixture(tab, 1).rect == rect(29, 10, 0, 0) and tab.count(css(".blocked")) == 0
}

test "Escape or Undo in the middle of a drag puts it back, and the rest of the drag does nothing" {
  tab = open_with(small_spa())
  for key in ["escape", "ctrl+z"] {
    hold_and_move(tab, (10, 10), (25, 8))
    tab.press(key)
    point_to(tab, 26, 8)
    tab.pointer_up()
    expect saved_plan(tab) == small_spa() and tab.attribute(css("path.steep"), "d") == ""
  }
}

test "another tab's change ends a drag, and can't be undone from this one" {
  tab = open_with(small_spa())
  tab.press_in("Round drain on the plan", "left")
  hold_and_move(tab, (9, 10), (15, 8))
  other = open_tab("/")
  other.click("Add block")
  tab.pointer_up()
  expect tab.is_disabled("Undo") and tab.is_visible("Block 1 on the plan")
  expect saved_fixture(tab, 1).rect == rect(9, 10, 0, 0)
}

test "a drag that's let go outside the plan ends there, against the wall" {
  tab = open_with(Example.hall.plan())
  hold_and_move(tab, (48, 50), (60, 50))
  tab.hover(css(".totals"))
  tab.pointer_up()
  dropped = saved_fixture(tab, 3).rect
  expect dropped.left == 96

  place = tab.attribute("Drain C on the plan", "aria-description")
  point_to(tab, 50, 40)
  expect tab.attribute("Drain C on the plan", "aria-description") == place
  expect (place else "").starts_with("9.6 m from the west")
    and saved_fixture(tab, 3).rect == dropped

  tab.click("Undo")
  expect saved_fixture(tab, 3).rect == rect(48, 50, 0, 0) and tab.is_disabled("Undo")
  expect mortar(tab) == "2,481 litres"
}

test "a drag follows the pointer when the plan is zoomed in" {
  tab = open_with(plan_of(40, 20, [drain(20, 10)]))
  tab.click("Zoom in")
  test_tabs.wait(1s)
  hold_and_move(tab, (20, 10), (24, 12))
  tab.pointer_up()
  expect saved_fixture(tab, 1).rect == rect(24, 12, 0, 0)
}

test "after the floor is dragged to pan it, the keys still zoom" {
  tab = open_with(corridor([]))
  tab.click("Zoom in")
  test_tabs.wait(1s)
  hold_and_move(tab, (20, 10), (24, 10))
  tab.pointer_up()
  expect tab.is_enabled("Zoom out")
  tab.press("0")
  test_tabs.wait(1s)
  expect tab.is_disabled("Zoom out")
}

// It shows Thermal hall.
fn open_phone() -> BrowserTab {
  tab = open_blank_tab()
  tab.add_touch_screen()
  tab.resize(390, 800)
  tab.visit("/")
  tab
}

// Places in that hall, in steps of the grid.
const warm_pool = (30, 12)
const cold_plunge = (76, 28)
const open_floor = (52, 32)

fn touch(tab: BrowserTab, finger: Int, place: (Int, Int)) {
  tab.finger_down(css("#plan"), F64(place.0), F64(place.1), finger: finger)
}

fn slide(tab: BrowserTab, finger: Int, place: (Int, Int)) {
  tab.finger_move(css("#plan"), F64(place.0), F64(place.1), finger: finger)
}

// Halfway as far again from the other finger.
fn away_from(other: (Int, Int), place: (Int, Int)) -> (Int, Int) {
  (place.0 + (place.0 - other.0) / 2, place.1 + (place.1 - other.1) / 2)
}

fn plan_width(tab: BrowserTab) -> F64 { tab.bounding_box(css("#plan")).width }

test "a finger drags a drain up a phone's screen, and doesn't scroll the page instead" {
  tab = open_phone()
  touch(tab, 1, (48, 50))
  slide(tab, 1, (48, 30))
  tab.finger_up()
  expect saved_fixture(tab, 3).rect == rect(48, 30, 0, 0)
}

test "an interrupted touch puts it back, and so does a second finger" {
  tab = open_with(small_spa())
  touch(tab, 1, (10, 10))
  slide(tab, 1, (25, 8))
  tab.cancel_touch()
  expect saved_plan(tab) == small_spa() and tab.attribute(css("path.steep"), "d") == ""

  touch(tab, 1, (10, 10))
  slide(tab, 1, (25, 8))
  touch(tab, 2, (35, 10))
  expect tab.attribute(css("path.steep"), "d") == ""
  slide(tab, 2, (30, 10))
  tab.finger_up(finger: 2)
  slide(tab, 1, (12, 10))
  tab.finger_up()
  expect saved_plan(tab) == small_spa() and tab.is_disabled("Undo")
}

test "a height that's just been typed is kept when a finger taps the floor" {
  tab = open_with(corridor_to_pool(70))
  tab.click("Pool on the plan")
  tab.type("Edge height", "75")
  touch(tab, 1, (15, 15))
  tab.finger_up()
  expect saved_fixture(tab, 2).level == 75 and not tab.is_visible("Edge height")
}

test "what's been typed is kept, whatever is pressed on the plan next, and that press works too" {
  set_time_limit(5m)
  is_finger = each(false, true)
  tab = open_with(corridor([drain(10, 10), thing(:pool, rect(30, 0, 10, 20), 70)]))

  // It taps the floor and the drain, and drags the drain, the pool's handle and the pool.
  presses = [(20, 15, 0), (10, 10, 0), (10, 10, 4), (30, 20, -5), (35, 10, -3)]
  for i, (x, y, shift) in presses {
    tab.focus("Pool on the plan")
    tab.type("Edge height", "{71 + i}")
    if is_finger {
      touch(tab, 1, (x, y))
      if shift != 0 { slide(tab, 1, (x + shift, y)) }
      tab.finger_up()
    } else {
      hold_and_move(tab, (x, y), (x + shift, y))
      tab.pointer_up()
    }

    expect saved_fixture(tab, 3).level == 71 + i
  }

  expect saved_plan(tab).fixtures[1..].map(it => it.rect)
    == [rect(14, 10, 0, 0), rect(22, 0, 15, 20)]
}

test "two fingers zoom the plan and change nothing, with either or both on a pool" {
  (first, second) =
    each((cold_plunge, open_floor), (open_floor, cold_plunge), (cold_plunge, warm_pool))
  tab = open_phone()
  width = plan_width(tab)
  touch(tab, 1, first)
  touch(tab, 2, second)
  slide(tab, 1, away_from(second, first))
  slide(tab, 2, away_from(first, second))
  tab.finger_up(finger: 1)
  tab.finger_up(finger: 2)
  expect mortar(tab) == "2,481 litres" and tab.is_disabled("Undo")
  expect plan_width(tab) > 1.5 * width
}

test "one finger alone drags a pool, and doesn't pan the plan even when that's zoomed in" {
  tab = open_phone()
  if each(false, true) {
    tab.tap("Zoom in")
    test_tabs.wait(1s)
  }

  box = tab.bounding_box(css("#plan"))
  touch(tab, 1, (69, 28))
  slide(tab, 1, (57, 44))
  tab.finger_up()
  test_tabs.wait(1s)
  expect saved_fixture(tab, 5).rect == rect(54, 34, 20, 20)
  expect tab.bounding_box(css("#plan")) == box
}

test "a double tap zooms in on the floor, but on a pool it only selects that" {
  tab = open_phone()
  width = plan_width(tab)
  for place in [cold_plunge, open_floor] {
    for _ in 0..2 {
      touch(tab, 1, place)
      tab.finger_up()
    }

    test_tabs.wait(1s)
    expect (plan_width(tab) > width) == (place == open_floor)
    expect tab.is_visible("Edge height") == (place == cold_plunge)
  }
}

test "a finger that was down as the plan left the screen doesn't make the next one a pinch" {
  tab = open_phone()
  touch(tab, 1, open_floor)
  tab.press_in("Plan", "right")
  expect tab.is_visible("Paste a table")
  tab.finger_up()
  tab.click("Plan")
  touch(tab, 1, cold_plunge)
  slide(tab, 1, (78, 28))
  tab.finger_up()
  expect saved_fixture(tab, 5).rect == rect(68, 18, 20, 20)
}

// In pixels from the top left corner of the plan's frame, so that zooming doesn't move it.
data Pixel { x: F64, y: F64 }

// The place that's `share` of the way to the other, or for a negative share, away from it.
fn Pixel.toward(self, other: Pixel, share: F64) -> Pixel {
  Pixel { x: @x + share * (other.x - @x), y: @y + share * (other.y - @y) }
}

fn middle_of(tab: BrowserTab, target: Str) -> Pixel {
  (picture, box) = (tab.bounding_box(css(".picture")), tab.bounding_boxes(target)[0])
  Pixel { x: box.x + box.width / 2.0 - picture.x, y: box.y + box.height / 2.0 - picture.y }
}

test "whatever two fingers land on, they zoom by as much as they spread, and change nothing" {
  set_time_limit(10m)
  has_dragged = each(false, true)
  tab = open_phone()
  tab.tap("Bench on the plan")
  (picture, width) = (css(".picture"), plan_width(tab))
  fixtures = ["Warm pool", "Drain C", "Steam room"].map(it => middle_of(tab, "{it} on the plan"))
  (handle, floor) = (middle_of(tab, css(".handle")), middle_of(tab, css("#plan")))
  margin = Pixel { x: 200.0, y: 10.0 }
  places = fixtures + [handle, floor, margin]
  for i, first in places {
    for j, second in places {
      if i == j { continue }
      tab.finger_down(picture, first.x, first.y)
      from = if has_dragged { first.toward(second, 0.3) } else { first }
      if has_dragged { tab.finger_move(picture, from.x, from.y) }
      tab.finger_down(picture, second.x, second.y, finger: 2)
      (one, two) = (from.toward(second, -0.2), second.toward(from, -0.2))
      tab.finger_move(picture, one.x, one.y)
      tab.finger_move(picture, two.x, two.y, finger: 2)

      // The finger that's left doesn't go back to dragging.
      (lifted, left) = if i < j { (1, 2) } else { (2, 1) }
      tab.finger_up(finger: lifted)
      tab.finger_move(picture, floor.x, floor.y, finger: left)
      tab.finger_up(finger: left)
      expect mortar(tab) == "2,481 litres" and tab.is_disabled("Undo")
      expect (plan_width(tab) / width).is_near(1.4, 0.02)
      expect tab.attribute("Bench on the plan", "aria-pressed") == "true"
      tab.tap("Zoom out")
      test_tabs.wait(1s)
    }
  }
}
