import test_tabs { BrowserTab, css }
import ../rules/plan { Slopes }
import ../testing/builders { drain, named, plan_of, rect, thing }
import ../testing/pages {
  enter, finding_titles, floor_area, open_with, saved_fixture, saved_plan, tab_to,
}
import ../testing/rooms { corridor, corridor_to_pool, exit_corridor }

with test_tabs

test "a pool's height is typed in, and the floor follows" {
  tab = open_with(corridor_to_pool(70))
  tab.focus("Pool on the plan")
  expect ["Edge height", "From west", "From north", "Width", "Length"].map(it => tab.value(it))
    == ["70", "3.0", "0.0", "1.0", "2.0"]
  enter(tab, "Edge height", "160")
  expect tab.is_visible("Too steep over 6.0 m²") and saved_fixture(tab, 2).level == 160
}

test "a height that's blank, out of range or between millimetres is turned down, and not adjusted" {
  tab = open_with(corridor_to_pool(70))
  tab.focus("Pool on the plan")
  for typed in ["", "29", "401", "72.5", "1e99"] {
    enter(tab, "Edge height", typed)
    expect tab.value("Edge height") == "70" and saved_plan(tab) == corridor_to_pool(70)
  }

  expect tab.is_visible("Edge height has to be from 30 to 400 mm, in steps of 1.")
}

test "a place that collides or is outside the room is turned down" {
  tab = open_with(corridor_to_pool(70))
  tab.focus("Pool on the plan")
  enter(tab, "From west", "0")
  expect tab.is_visible("Pool would run into Channel.") and tab.value("From west") == "3.0"
  enter(tab, "Width", "1.1")
  expect tab.is_visible("Pool wouldn't fit in the room.")
  enter(tab, "Length", "0.7")
  enter(tab, "From north", "0.4")
  expect saved_fixture(tab, 2).rect == rect(30, 4, 10, 7)
}

test "a block that would only touch another at a corner is turned down" {
  tab = open_with(plan_of(40, 30, [
    named("Column", thing(:block, rect(10, 10, 10, 10))),
    named("Bench", thing(:block, rect(25, 5, 5, 5))),
  ]))
  tab.focus("Bench on the plan")
  enter(tab, "From west", "2.0")
  expect tab.is_visible("Bench would only touch Column at a corner. Overlap them, or leave a gap.")
  expect tab.value("From west") == "2.5" and tab.is_disabled("Undo")
}

test "a height that's left half typed goes to its own fixture, and not to the next one" {
  tab = open_with(corridor([drain(20, 10, 55), thing(:pool, rect(30, 0, 10, 20), 70)]))
  tab.click("Pool on the plan")
  tab.type("Edge height", "75")
  tab.click("Round drain on the plan")
  expect saved_plan(tab).fixtures.map(it => it.level) == [40, 55, 75]
  expect tab.value("Grate height") == "55"
}

test "Enter on a fixture goes to its own fields, past the fixtures after it" {
  tab = open_with(corridor([thing(:block, rect(10, 5, 4, 4)), drain(30, 10)]))
  tab.press_in("Block on the plan", "enter")
  tab.press("tab")
  expect tab.is_focused("Turn") and tab.value("Name") == "Block"
}

test "with only keys, every fixture of every kind can be reached, and then its fields" {
  set_time_limit(5m)
  plan = corridor([
    drain(10, 10), thing(:door, rect(5, 0, 9, 0)), thing(:pool, rect(30, 0, 10, 8)),
    thing(:round_pool, rect(30, 12, 6, 6)), thing(:block, rect(20, 5, 4, 4)),
  ])

  tab = open_with(plan)
  for fixture in plan.fixtures {
    tab.focus("Run the water")
    tab_to(tab, "{fixture.name} on the plan")
    tab.press(if fixture.id % 2 == 0 { "enter" } else { "space" })
    tab_to(tab, css(".inspector .name input"))
    expect tab.value("Name") == fixture.name
  }
}

test "Backspace in a field doesn't remove the fixture, and a blank name is turned down" {
  tab = open_with(corridor([]))
  tab.focus("Channel on the plan")
  tab.press_in("Name", "backspace")
  enter(tab, "Name", " Shower ")
  enter(tab, "Name", "  ")
  expect saved_fixture(tab, 1).name == "Shower" and tab.value("Name") == "Shower"
}

test "a flush door trades its step for a puddle, and keeps its height" {
  tab = open_with(exit_corridor(40, exit: 66))
  tab.focus("Exit on the plan")
  tab.click("Keep the floor flush, even if water collects")
  expect finding_titles(tab) == ["Puddle by Exit"] and saved_fixture(tab, 2).level == 66
}

test "a door moves to another wall, and a channel turns" {
  tab = open_with(corridor([thing(:door, rect(40, 2, 0, 8)), thing(:channel, rect(10, 10, 6, 0))]))
  tab.focus("Door on the plan")
  tab.type("Wall", "South")
  expect saved_fixture(tab, 2).rect == rect(16, 20, 8, 0)
  tab.type("Wall", "West")
  expect tab.is_visible("Door would run into Channel.") and tab.value("Wall") == "south"
  tab.focus(css("#fixture-3"))
  tab.click("Turn")
  expect saved_fixture(tab, 3).rect == rect(13, 7, 0, 6)
  tab.click("Remove")
  expect saved_plan(tab).fixtures.size == 2
}

test "a pool that's too long to turn says so, and isn't cut short" {
  plan = corridor([thing(:pool, rect(5, 5, 30, 10))])
  tab = open_with(plan)
  tab.focus("Pool on the plan")
  tab.click("Turn")
  expect saved_plan(tab) == plan and tab.is_visible("Pool wouldn't fit in the room.")
}

test "each end of the range of slopes pushes the other, and no fixed height moves" {
  tab = open_with(corridor_to_pool(70))
  enter(tab, "Least slope", "3")
  expect saved_plan(tab).slopes == Slopes { least: 30, most: 30 }
    and tab.is_visible("Puddle by Pool")
  enter(tab, "Steepest slope", "0.5")
  expect tab.value("Least slope") == "0.5" and tab.is_visible("Steeper than 0.5%")
  expect saved_plan(tab).fixtures == corridor_to_pool(70).fixtures
}

test "the room grows, but won't shrink past a pool" {
  tab = open_with(corridor_to_pool(70))
  enter(tab, "Room width", "3.5")
  expect tab.is_visible("Pool wouldn't fit in the room.") and tab.value("Room width") == "4.0"
  enter(tab, "Room depth", "3")
  expect floor_area(tab) == "10.0 m²"
}
