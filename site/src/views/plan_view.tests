import test_tabs { BrowserTab, css, open_blank_tab }
import ../pages { saved_fixture }
import ../rules/samples { rect }

with test_tabs

// It shows Thermal hall.
fn open_phone() -> BrowserTab {
  tab = open_blank_tab()
  tab.add_touch_screen()
  tab.resize(390, 800)
  tab.visit("/")
  tab
}

// Places in that hall, in steps of the grid.
const warm_pool = (30, 12)
const cold_plunge = (76, 28)
const open_floor = (52, 32)

fn touch(tab: BrowserTab, finger: Int, place: (Int, Int)) {
  tab.finger_down(css("#plan"), F64(place.0), F64(place.1), finger: finger)
}

fn slide(tab: BrowserTab, finger: Int, place: (Int, Int)) {
  tab.finger_move(css("#plan"), F64(place.0), F64(place.1), finger: finger)
}

// Halfway as far again from the other finger.
fn away_from(other: (Int, Int), place: (Int, Int)) -> (Int, Int) {
  (place.0 + (place.0 - other.0) / 2, place.1 + (place.1 - other.1) / 2)
}

fn plan_width(tab: BrowserTab) -> F64 { tab.bounding_box(css("#plan")).width }

fn mortar(tab: BrowserTab) -> Text { tab.texts(css(".totals dd"))[1] }

test "two fingers zoom the plan and change nothing, with either or both on a pool" {
  (first, second) =
    each((cold_plunge, open_floor), (open_floor, cold_plunge), (cold_plunge, warm_pool))
  tab = open_phone()
  width = plan_width(tab)
  touch(tab, 1, first)
  touch(tab, 2, second)
  slide(tab, 1, away_from(second, first))
  slide(tab, 2, away_from(first, second))
  tab.finger_up(finger: 1)
  tab.finger_up(finger: 2)
  expect mortar(tab) == "2,481 litres" and tab.is_disabled("Undo")
  expect plan_width(tab) > 1.5 * width
}

test "one finger alone drags a pool, and doesn't pan the plan even when that's zoomed in" {
  tab = open_phone()
  if each(false, true) {
    tab.tap("Zoom in")
    test_tabs.wait(1s)
  }

  box = tab.bounding_box(css("#plan"))
  touch(tab, 1, (70, 28))
  slide(tab, 1, (66, 31))
  tab.finger_up()
  test_tabs.wait(1s)
  expect saved_fixture(tab, 5).rect == rect(62, 21, 20, 20)
  expect tab.bounding_box(css("#plan")) == box
}
