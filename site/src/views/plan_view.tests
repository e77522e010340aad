import test_tabs
import ../testing/builders { drain, plan_of, rect, thing }
import ../testing/pages { open_with, saved_fixture, saved_plan }
import ../testing/rooms { corridor }

with test_tabs

test "a new drain moves with the arrow keys, and Delete removes it" {
  tab = open_with(corridor([]))
  tab.click("Add round drain")
  tab.press("right")
  tab.press("shift+down")
  expect saved_fixture(tab, 2).rect == rect(11, 15, 0, 0)
  tab.press("delete")
  expect saved_plan(tab) == corridor([])
}

test "a key that would push a drain into a pool says so" {
  tab = open_with(plan_of(40, 20, [drain(29, 10), thing(:pool, rect(30, 0, 10, 20))]))
  tab.press_in("Round drain on the plan", "right")
  expect tab.is_visible("Round drain would run into Pool.") and tab.is_disabled("Undo")
}
