import test_tabs { css, open_blank_tab, open_tab }
import ./examples { Example }
import ./pages { enter, hold_and_move, open_with, point_to, saved_fixture, saved_plan }
import ./rules/plan { Plan }
import ./rules/samples { corridor, drain, plan_of, rect, thing }

with test_tabs

// A drain, which has the id 1, and a pool at 70 mm that's 2 m east of it.
fn small_spa() -> Plan {
  plan_of(40, 20, [drain(10, 10), thing(:pool, rect(30, 0, 10, 20), 70)])
}

test "the first screen shows a hall, with an area for each of its drains" {
  tab = open_tab("/")
  expect tab.count(css(".catchment")) == 3 and tab.count(css(".water")) == 2
}

test "the floor is reshaped during a drag, which is saved as one step when it ends" {
  tab = open_with(small_spa())
  expect tab.attribute(css("path.steep"), "d") == ""
  hold_and_move(tab, (10, 10), (15, 8))
  point_to(tab, 25, 8)
  expect tab.attribute(css("path.steep"), "d") != "" and saved_plan(tab) == small_spa()
  tab.pointer_up()
  expect saved_fixture(tab, 1).rect == rect(25, 8, 0, 0) and saved_fixture(tab, 2).level == 70

  tab.click("Undo")
  expect saved_plan(tab) == small_spa() and tab.is_disabled("Undo")
  tab.click("Redo")
  tab.reload()
  expect tab.attribute(css("path.steep"), "d") != ""
}

test "a click selects a fixture without moving it, and leaves nothing to undo" {
  tab = open_with(small_spa())
  tab.click("Pool on the plan")
  expect tab.count(css(".handle")) == 4 and tab.is_disabled("Undo")
  point_to(tab, 20, 15)
  tab.pointer_down()
  tab.pointer_up()
  expect tab.count(css(".handle")) == 0
}

test "a drain that's dropped in a pool stays where it last could be" {
  tab = open_with(small_spa())
  hold_and_move(tab, (10, 10), (29, 10))
  point_to(tab, 35, 10)
  expect tab.count(css(".blocked")) == 1
  tab.pointer_up()
  expect saved_fixture(tab, 1).rect == rect(29, 10, 0, 0) and tab.count(css(".blocked")) == 0
}

test "Escape or Undo in the middle of a drag puts it back, and the rest of the drag does nothing" {
  tab = open_with(small_spa())
  for key in ["escape", "ctrl+z"] {
    hold_and_move(tab, (10, 10), (25, 8))
    tab.press(key)
    point_to(tab, 26, 8)
    tab.pointer_up()
    expect saved_plan(tab) == small_spa() and tab.attribute(css("path.steep"), "d") == ""
  }
}

test "an interrupted touch puts it back, and so does a second finger" {
  tab = open_with(small_spa())
  tab.finger_down(css("#plan"), 10.0, 10.0)
  tab.finger_move(css("#plan"), 25.0, 8.0)
  tab.cancel_touch()
  expect saved_plan(tab) == small_spa() and tab.attribute(css("path.steep"), "d") == ""

  tab.finger_down(css("#plan"), 10.0, 10.0)
  tab.finger_move(css("#plan"), 25.0, 8.0)
  tab.finger_down(css("#plan"), 35.0, 10.0, finger: 2)
  expect tab.attribute(css("path.steep"), "d") == ""
  tab.finger_move(css("#plan"), 30.0, 10.0, finger: 2)
  tab.finger_up(finger: 2)
  tab.finger_move(css("#plan"), 12.0, 10.0)
  tab.finger_up()
  expect saved_plan(tab) == small_spa() and tab.is_disabled("Undo")
}

test "a drag that's let go outside the plan ends there, against the wall" {
  tab = open_with(Example.hall.plan())
  hold_and_move(tab, (48, 50), (60, 50))
  tab.hover(css(".totals"))
  tab.pointer_up()
  dropped = saved_fixture(tab, 3).rect
  expect dropped.left == 96

  place = tab.attribute("Drain C on the plan", "aria-description")
  point_to(tab, 50, 40)
  expect tab.attribute("Drain C on the plan", "aria-description") == place
  expect (place else "").starts_with("9.6 m from the west")
    and saved_fixture(tab, 3).rect == dropped

  tab.click("Undo")
  expect saved_fixture(tab, 3).rect == rect(48, 50, 0, 0) and tab.is_disabled("Undo")
  expect tab.texts(css(".totals dd"))[1] == "2,481 litres"
}

test "a drag follows the pointer when the plan is zoomed in" {
  tab = open_with(plan_of(40, 20, [drain(20, 10)]))
  tab.click("Zoom in")
  test_tabs.wait(1s)
  hold_and_move(tab, (20, 10), (24, 12))
  tab.pointer_up()
  expect saved_fixture(tab, 1).rect == rect(24, 12, 0, 0)
}

test "after the floor is dragged to pan it, the keys still zoom" {
  tab = open_with(corridor([]))
  tab.click("Zoom in")
  test_tabs.wait(1s)
  hold_and_move(tab, (20, 10), (24, 10))
  tab.pointer_up()
  expect tab.is_enabled("Zoom out")
  tab.press("0")
  test_tabs.wait(1s)
  expect tab.is_disabled("Zoom out")
}

test "a handle stretches a pool" {
  tab = open_with(small_spa())
  tab.click("Pool on the plan")
  hold_and_move(tab, (30, 20), (22, 14))
  tab.pointer_up()
  expect saved_fixture(tab, 2).rect == rect(22, 0, 18, 14)
}

test "a new drain moves with the arrow keys, and Delete removes it" {
  tab = open_with(corridor([]))
  tab.click("Add round drain")
  tab.press("right")
  tab.press("shift+down")
  expect saved_fixture(tab, 2).rect == rect(11, 15, 0, 0)
  tab.press("delete")
  expect saved_plan(tab) == corridor([])
}

test "a key that would push a drain into a pool says so" {
  tab = open_with(plan_of(40, 20, [drain(29, 10), thing(:pool, rect(30, 0, 10, 20))]))
  tab.press_in("Round drain on the plan", "right")
  expect tab.is_visible("Round drain would run into Pool.") and tab.is_disabled("Undo")
}

test "another tab's change ends a drag, and can't be undone from this one" {
  tab = open_with(small_spa())
  tab.press_in("Round drain on the plan", "left")
  hold_and_move(tab, (9, 10), (15, 8))
  other = open_tab("/")
  other.click("Add block")
  tab.pointer_up()
  expect tab.is_disabled("Undo") and tab.is_visible("Block 1 on the plan")
  expect saved_fixture(tab, 1).rect == rect(9, 10, 0, 0)
}

test "the last 200 changes can be undone, and no more" {
  set_time_limit(5m)
  tab = open_with(plan_of(10, 10, [drain(5, 5)]))
  tab.focus("Round drain on the plan")
  for level in 41..=241 { enter(tab, "Grate height", "{level}") }
  for _ in 0..200 {
    expect tab.is_enabled("Undo")
    tab.click("Undo")
  }

  expect tab.is_disabled("Undo") and saved_fixture(tab, 1).level == 41
  expect tab.value("Grate height") == "41"
}

test "the plan can still be changed when the browser's storage is full" {
  tab = open_with(small_spa())
  tab.set_storage_full(true)
  tab.click("Add block")
  expect tab.is_visible("Block 1 on the plan")
}

test "the help opens, and its Escape doesn't reach the plan" {
  tab = open_with(small_spa())
  tab.click("Pool on the plan")
  tab.click("How it works")
  expect tab.has_text(css("dialog"), "never changed")
  tab.press("escape")
  expect tab.count(css("dialog")) == 0 and tab.is_visible("Edge height")
}

test "every screen fits a phone" {
  tab = open_tab("/")
  tab.resize(360, 740)
  for screen in ["Plan", "Slab", "3D", "Setting-out sheet"] {
    tab.click(screen)
    expect not tab.overflows_horizontally(css("html"))
  }
}

test "nothing that's clicked or typed at random breaks the page" {
  set_time_limit(5m)
  open_with(small_spa()).run_random_steps(120)
}

test "a finger drags a drain up a phone's screen, and doesn't scroll the page instead" {
  tab = open_blank_tab()
  tab.add_touch_screen()
  tab.resize(390, 700)
  tab.visit("/")
  tab.finger_down(css("#plan"), 48.0, 50.0)
  tab.finger_move(css("#plan"), 48.0, 30.0)
  tab.finger_up()
  expect saved_fixture(tab, 3).rect == rect(48, 30, 0, 0)
}
