import test_tabs { BrowserTab, css, open_blank_tab }
import ../pages { saved_fixture }
import ../rules/samples { rect }

with test_tabs

// It shows Thermal hall.
fn open_phone() -> BrowserTab {
  tab = open_blank_tab()
  tab.add_touch_screen()
  tab.resize(390, 800)
  tab.visit("/")
  tab
}

// Places in that hall, in steps of the grid.
const warm_pool = (30, 12)
const cold_plunge = (76, 28)
const open_floor = (52, 32)

fn touch(tab: BrowserTab, finger: Int, place: (Int, Int)) {
  tab.finger_down(css("#plan"), F64(place.0), F64(place.1), finger: finger)
}

fn slide(tab: BrowserTab, finger: Int, place: (Int, Int)) {
  tab.finger_move(css("#plan"), F64(place.0), F64(place.1), finger: finger)
}

// Halfway as far again from the other finger.
fn away_from(other: (Int, Int), place: (Int, Int)) -> (Int, Int) {
  (place.0 + (place.0 - other.0) / 2, place.1 + (place.1 - other.1) / 2)
}

fn plan_width(tab: BrowserTab) -> F64 { tab.bounding_box(css("#plan")).width }

fn mortar(tab: BrowserTab) -> Text { tab.texts(css(".totals dd"))[1] }

test "two fingers zoom the plan and change nothing, with either or both on a pool" {
  (first, second) =
    each((cold_plunge, open_floor), (open_floor, cold_plunge), (cold_plunge, warm_pool))
  tab = open_phone()
  width = plan_width(tab)
  touch(tab, 1, first)
  touch(tab, 2, second)
  slide(tab, 1, away_from(second, first))
  slide(tab, 2, away_from(first, second))
  tab.finger_up(finger: 1)
  tab.finger_up(finger: 2)
  expect mortar(tab) == "2,481 litres" and tab.is_disabled("Undo")
  expect plan_width(tab) > 1.5 * width
}

test "one finger alone drags a pool, and doesn't pan the plan even when that's zoomed in" {
  tab = open_phone()
  if each(false, true) {
    tab.tap("Zoom in")
    test_tabs.wait(1s)
  }

  box = tab.bounding_box(css("#plan"))
  touch(tab, 1, (69, 28))
  slide(tab, 1, (57, 44))
  tab.finger_up()
  test_tabs.wait(1s)
  expect saved_fixture(tab, 5).rect == rect(54, 34, 20, 20)
  expect tab.bounding_box(css("#plan")) == box
}

test "a double tap zooms in on the floor, but on a pool it only selects that" {
  tab = open_phone()
  width = plan_width(tab)
  for place in [cold_plunge, open_floor] {
    for _ in 0..2 {
      touch(tab, 1, place)
      tab.finger_up()
    }

    test_tabs.wait(1s)
    expect (plan_width(tab) > width) == (place == open_floor)
    expect tab.is_visible("Edge height") == (place == cold_plunge)
  }
}

test "a finger that was down as the plan left the screen doesn't make the next one a pinch" {
  tab = open_phone()
  touch(tab, 1, open_floor)
  tab.press_in("Plan", "right")
  expect tab.is_visible("Paste a table")
  tab.finger_up()
  tab.click("Plan")
  touch(tab, 1, cold_plunge)
  slide(tab, 1, (78, 28))
  tab.finger_up()
  expect saved_fixture(tab, 5).rect == rect(68, 18, 20, 20)
}

// In pixels from the top left corner of the plan's frame, so that zooming doesn't move it.
data Pixel { x: F64, y: F64 }

// The place that's `share` of the way to the other, or for a negative share, away from it.
fn Pixel.toward(self, other: Pixel, share: F64) -> Pixel {
  Pixel { x: @x + share * (other.x - @x), y: @y + share * (other.y - @y) }
}

fn middle_of(tab: BrowserTab, target: Str) -> Pixel {
  (picture, box) = (tab.bounding_box(css(".picture")), tab.bounding_boxes(target)[0])
  Pixel { x: box.x + box.width / 2.0 - picture.x, y: box.y + box.height / 2.0 - picture.y }
}

test "whatever two fingers land on, they zoom by as much as they spread, and change nothing" {
  set_time_limit(10m)
  has_dragged = each(false, true)
  tab = open_phone()
  tab.tap("Bench on the plan")
  (picture, width) = (css(".picture"), plan_width(tab))
  fixtures = ["Warm pool", "Drain C", "Steam room"].map(it => middle_of(tab, "{it} on the plan"))
  (handle, floor) = (middle_of(tab, css(".handle")), middle_of(tab, css("#plan")))
  margin = Pixel { x: 200.0, y: 10.0 }
  places = fixtures + [handle, floor, margin]
  for i, first in places {
    for j, second in places {
      if i == j { continue }
      tab.finger_down(picture, first.x, first.y)
      from = if has_dragged { first.toward(second, 0.3) } else { first }
      if has_dragged { tab.finger_move(picture, from.x, from.y) }
      tab.finger_down(picture, second.x, second.y, finger: 2)
      (one, two) = (from.toward(second, -0.2), second.toward(from, -0.2))
      tab.finger_move(picture, one.x, one.y)
      tab.finger_move(picture, two.x, two.y, finger: 2)

      // The finger that's left doesn't go back to dragging.
      (lifted, left) = if i < j { (1, 2) } else { (2, 1) }
      tab.finger_up(finger: lifted)
      tab.finger_move(picture, floor.x, floor.y, finger: left)
      tab.finger_up(finger: left)
      expect mortar(tab) == "2,481 litres" and tab.is_disabled("Undo")
      expect (plan_width(tab) / width).is_near(1.4, 0.02)
      expect tab.attribute("Bench on the plan", "aria-pressed") == "true"
      tab.tap("Zoom out")
      test_tabs.wait(1s)
    }
  }
}
