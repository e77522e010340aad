import test_tabs { css, open_tab }
import ./testing/builders { drain, plan_of }
import ./testing/pages { enter, open_with, saved_fixture }
import ./testing/rooms { small_spa }

with test_tabs

test "the first screen shows a hall, with an area for each of its drains" {
  tab = open_tab("/")
  expect tab.count(css(".catchment")) == 3 and tab.count(css(".water")) == 2
}

test "the last 200 changes can be undone, and no more" {
  set_time_limit(5m)
  tab = open_with(plan_of(10, 10, [drain(5, 5)]))
  tab.focus("Round drain on the plan")
  for level in 41..=241 { enter(tab, "Grate height", "{level}") }
  for _ in 0..200 {
    expect tab.is_enabled("Undo")
    tab.click("Undo")
  }

  expect tab.is_disabled("Undo") and saved_fixture(tab, 1).level == 41
  expect tab.value("Grate height") == "41"
}

test "the plan can still be changed when the browser's storage is full" {
  tab = open_with(small_spa())
  tab.set_storage_full(true)
  tab.click("Add block")
  expect tab.is_visible("Block 1 on the plan")
}

test "the help opens, and its Escape doesn't reach the plan" {
  tab = open_with(small_spa())
  tab.click("Pool on the plan")
  tab.click("How it works")
  expect tab.has_text(css("dialog"), "never changed")
  tab.press("escape")
  expect tab.count(css("dialog")) == 0 and tab.is_visible("Edge height")
}

test "every screen fits a phone" {
  tab = open_tab("/")
  tab.resize(360, 740)
  for screen in ["Plan", "Slab", "3D", "Setting-out sheet"] {
    tab.click(screen)
    expect not tab.overflows_horizontally(css("html"))
  }
}

test "nothing that's clicked or typed at random breaks the page" {
  set_time_limit(5m)
  open_with(small_spa()).run_random_steps(120)
}
