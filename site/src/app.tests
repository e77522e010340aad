import test_tabs { becomes_true, css, open_tab }
import ./testing/builders { at, drain, plan_of }
import ./testing/pages {
  enter, finding_titles, marks_on, open_with, reasons, saved_fixture, sheet_totals,
}
import ./testing/rooms { small_spa }

with test_tabs

test "the first screen shows a hall, with an area for each of its drains" {
  tab = open_tab("/")
  expect tab.count(css(".catchment")) == 3 and tab.count(css(".water")) == 2
}

test "the example in README.md runs as it's shown" {
  set_time_limit(120s)
  tab = open_tab("/")
  tab.click("Start from")
  tab.click("Empty room")
  expect (tab.value("Room width"), tab.value("Room depth")) == ("6.0", "4.0")
  expect finding_titles(tab) == ["Floor with no drain"]

  tab.click("Add channel")
  expect (tab.value("Name"), tab.value("Grate height")) == ("Drain A", "45")
  start = saved_fixture(tab, 1).rect

  tab.click("Add door")
  tab.type("Wall", "East")
  enter(tab, "Door height", "60")
  expect finding_titles(tab) == ["Step of 13.8 mm at Door 1"]
  expect reasons(tab)[0].contains("the floor has to be at +73.8 mm there")

  tab.click("Find better places for the drains")
  expect becomes_true(5s, () => tab.is_visible("The drains have moved, and the floor now works."))
  expect tab.is_visible("It all drains, with no steep ground or steps")
  expect saved_fixture(tab, 1).rect.corner() == start.corner().plus(at(16, 0))

  tab.click("Setting-out sheet")
  tab.click("Print")
  tab.set_printing(true)
  expect sheet_totals(tab)[1..] == ["1,219 litres", "104 bags"]
  expect tab.texts(css(".wall h3"))[1] == "East wall 4.0 m"
  expect marks_on(tab, 2)[..2] == ["0.0 m | +68 | 932 | 944 | 56", "1.0 m | +61 | 939 | 951 | 49"]
}

test "the last 200 changes can be undone, and no more" {
  set_time_limit(5m)
  tab = open_with(plan_of(10, 10, [drain(5, 5)]))
  tab.focus("Round drain on the plan")
  for level in 41..=241 { enter(tab, "Grate height", "{level}") }
  for _ in 0..200 {
    expect tab.is_enabled("Undo")
    tab.click("Undo")
  }

  expect tab.is_disabled("Undo") and saved_fixture(tab, 1).level == 41
  expect tab.value("Grate height") == "41"
}

test "the plan can still be changed when the browser's storage is full" {
  tab = open_with(small_spa())
  tab.set_storage_full(true)
  tab.click("Add block")
  expect tab.is_visible("Block 1 on the plan")
}

test "the help opens, and its Escape doesn't reach the plan" {
  tab = open_with(small_spa())
  tab.click("Pool on the plan")
  tab.click("How it works")
  expect tab.has_text(css("dialog"), "never changed")
  tab.press("escape")
  expect tab.count(css("dialog")) == 0 and tab.is_visible("Edge height")
}

test "every screen fits a phone" {
  tab = open_tab("/")
  tab.resize(360, 740)
  for screen in ["Plan", "Slab", "3D", "Setting-out sheet"] {
    tab.click(screen)
    expect not tab.overflows_horizontally(css("html"))
  }
}

test "nothing that's clicked or typed at random breaks the page" {
  set_time_limit(5m)
  open_with(small_spa()).run_random_steps(120)
}
