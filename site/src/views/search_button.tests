import test_tabs { becomes_true, css, wait }
import ../rules/plan { Plan }
import ../testing/builders { drain, plan_of, rect, thing }
import ../testing/pages { enter, finding_titles, open_with, saved_fixture, saved_plan }
import ../testing/rooms { corridor_to_pool, hopeless, walled_shower }

with test_tabs

const find = "Find better places for the drains"

fn cramped() -> Plan {
  plan_of(40, 10, [drain(27, 5), thing(:pool, rect(30, 0, 10, 10), 70)])
}

test "the drains find better places, in one step that can be undone" {
  tab = open_with(cramped())
  tab.click(find)
  expect becomes_true(5s, () => tab.is_visible("The drains have moved, and the floor now works."))
  expect saved_plan(tab).fixtures.map(it => it.level) == [40, 70] and saved_plan(tab) != cramped()
  tab.click("Undo")
  expect saved_plan(tab) == cramped() and tab.is_disabled("Undo")
}

test "it says so when there's nothing better" {
  tab = open_with(corridor_to_pool(160))
  tab.click(find)
  expect becomes_true(
    5s,
    () => tab.is_visible("No better places were found. Try another drain, or other heights."),
  )
  expect tab.is_disabled("Undo")
}

test "Stop keeps the best so far, and Escape keeps nothing" {
  tab = open_with(hopeless())
  tab.click(find)
  wait(200ms)
  tab.press("escape")
  wait(2s)
  expect saved_plan(tab) == hopeless() and tab.is_visible(find)
  tab.click(find)
  wait(200ms)
  tab.click("Stop looking")
  expect saved_fixture(tab, 1).rect.left < 27
}

test "leaving for another of the page's tabs keeps nothing, and the search can be run again" {
  tab = open_with(hopeless())
  tab.focus("Round drain on the plan")
  tab.click(find)
  wait(200ms)
  expect tab.is_visible("Stop looking") and tab.value("From west") != "2.7"
  tab.click("Slab")
  wait(2s)
  expect (tab.value("From west"), tab.value("From north")) == ("2.7", "0.5")
  expect saved_plan(tab) == hopeless() and tab.is_disabled("Undo")

  tab.click(find)
  expect becomes_true(
    5s,
    () => tab.is_visible("That's the best that was found. Try another drain, or other heights."),
  )
  expect saved_fixture(tab, 1).rect.left == 0
  expect tab.has_text(css(".finding-steep"), "That forces 3.7%")
}

test "a walled shower still has its drain, whether the search ends or is stopped" {
  tab = open_with(walled_shower(13))
  expect finding_titles(tab) == ["Step of 10.7 mm at Door"]
  tab.click(find)
  if each(true, false) {
    wait(50ms)
    tab.click("Stop looking")
  }

  expect becomes_true(5s, () => not tab.is_visible("Stop looking"))
  expect saved_plan(tab).drains().count(it => it.rect.left < 15) == 1
  expect not tab.is_visible("Floor with no drain")
}

test "a change during the search ends it, and isn't overwritten" {
  tab = open_with(hopeless())
  tab.click(find)
  wait(100ms)
  enter(tab, "Least slope", "1.5")
  wait(3s)
  expect saved_plan(tab).slopes.least == 15 and saved_plan(tab).fixtures == hopeless().fixtures
}

test "a drain that's renamed during the search stays where it was" {
  tab = open_with(hopeless())
  tab.focus("Round drain on the plan")
  tab.click(find)
  wait(200ms)
  enter(tab, "Name", "Shower")
  expect saved_fixture(tab, 1).name == "Shower" and saved_fixture(tab, 1).rect.left == 27
}

test "each control of a drain makes the same change, whether or not the search is moving it" {
  set_time_limit(5m)
  (control, typed) = each(
    ("Name", "Shower"),
    ("Grate height", "45"),
    ("From west", "2"),
    ("From north", "0.1"),
    ("Length", "0.3"),
    ("Turn", ""),
  )

  plan = plan_of(40, 10, [thing(:channel, rect(27, 3, 0, 4)), hopeless().fixtures[1]])
  tab = open_with(plan)
  var outcomes = List<Plan>()
  for is_searching in [false, true] {
    tab.focus("Channel on the plan")
    if is_searching {
      tab.click(find)
      wait(200ms)
      expect tab.is_visible("Stop looking") and tab.value("From west") != "2.7"
    }

    if typed.is_empty() { tab.click(control) } else { enter(tab, control, typed) }
    outcomes.push(saved_plan(tab))
    tab.click("Undo")
  }

  expect outcomes[0] != plan and outcomes[1] == outcomes[0]
}
