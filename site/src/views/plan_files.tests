import test_tabs { BrowserTab, css, open_blank_tab, open_tab, wait }
import ../examples { Example }
import ../pages { open_with, saved_plan }
import ../rules/grid { Room }
import ../rules/plan { Plan, Slopes }
import ../rules/samples { corridor, corridor_to_pool, drain, passage, plan_of, rect, sauna, thing }

with test_tabs

fn choose_file(tab: BrowserTab, bytes: [u8]) {
  tab.add_file("floor.json", "application/json", bytes)
  tab.type(css("input[type=file]"), "floor.json")
}

fn choose_example(tab: BrowserTab, title: Str) {
  tab.click("Start from")
  tab.click(title)
}

fn own_plan() -> Plan { passage(40, 100, [sauna(100)]) }

test "choosing an example and then reloading doesn't lose a plan" {
  tab = open_with(own_plan())
  choose_example(tab, "Empty room")
  tab.reload()
  expect saved_plan(tab) == own_plan()
}

test "Cancel and Escape leave the plan, its history and the selection as they were" {
  tab = open_with(own_plan())
  tab.click("Add block")
  tab.click("Undo")
  tab.click("Sauna on the plan")
  choose_example(tab, "Empty room")
  expect tab.is_visible("Replace Corridor?")

  // The page's own keys mustn't reach the plan that's behind the question.
  tab.press("delete")
  tab.press("ctrl+shift+z")
  if each(true, false) { tab.click("Cancel") } else { tab.press("escape") }
  expect tab.count(css("dialog")) == 0 and tab.count(css(".handle")) == 2
  expect tab.is_disabled("Undo") and tab.is_enabled("Redo") and tab.downloads().is_empty()
  tab.reload()
  expect saved_plan(tab) == own_plan() and tab.is_visible("Sauna on the plan")
}

test "a plan can be downloaded before it's replaced, and Undo still brings it back" {
  tab = open_with(own_plan())
  bring_in(tab, Example.empty, each(Way.menu, Way.file))
  tab.click("Download and replace")
  [file] = tab.downloads() else panic("not one download")
  expect file.name == "Corridor.json" and file.body == json.encode(own_plan()).bytes
  expect saved_plan(tab) == Example.empty.plan() and tab.is_visible("Floor with no drain")
  tab.click("Undo")
  expect saved_plan(tab) == own_plan()
}

test "during a search, it's the tiler's plan that's downloaded, and not the one on trial" {
  plan = plan_of(40, 10, [drain(27, 5), thing(:pool, rect(30, 0, 10, 10), 150)])
  tab = open_with(plan)
  tab.click("Find better places for the drains")
  wait(200ms)
  choose_example(tab, "Empty room")
  tab.click("Download and replace")
  wait(3s)
  expect tab.downloads()[0].body == json.encode(plan).bytes
  expect saved_plan(tab) == Example.empty.plan()
}

test "if another tab changes the plan meanwhile, the question names the new one" {
  tab = open_with(own_plan())
  choose_example(tab, "Empty room")
  other = open_tab("/")
  choose_file(other, json.encode(corridor([])).bytes)
  other.click("Replace")
  expect tab.is_visible("Replace New floor?")
}

test "an example is replaced with no question, until it's been changed" {
  tab = open_tab("/")
  choose_example(tab, "Plunge room")
  expect tab.count(css("dialog")) == 0 and saved_plan(tab) == Example.rotunda.plan()
  tab.press_in("Drain A on the plan", "right")
  choose_example(tab, "Plunge room")
  expect tab.is_visible("Replace Plunge room?")
}

test "opening the plan that's already there asks nothing" {
  tab = open_with(own_plan())
  choose_file(tab, json.encode(own_plan()).bytes)
  expect tab.count(css("dialog")) == 0 and tab.is_disabled("Undo")
}

type Way = menu | file

fn bring_in(tab: BrowserTab, example: Example, way: Way) {
  match way {
    :menu => choose_example(tab, example.title)
    :file => choose_file(tab, json.encode(example.plan()).bytes)
  }
}

// An example that has had just one change, to each of the things that a plan holds.
fn changed_examples() -> List<Plan> {
  var plans = List.filled(5, Example.empty.plan())
  plans[0].name = "My room"
  plans[1].resize(Room { width: 61, depth: 40 }) catch _ { panic("it has room to grow") }
  plans[2].put(drain(5, 5)) catch _ { panic("the room is empty") }
  plans[3].slopes = Slopes { least: 11, most: 25 }
  plans[4].job.tile_mm = 13
  plans
}

test "however little of a plan is the tiler's own, nothing replaces it until they agree" {
  set_time_limit(120s)
  plan = each(changed_examples())
  tab = open_with(plan)
  for way in Way.all {
    bring_in(tab, Example.empty, way)
    expect saved_plan(tab) == plan and tab.has_text(css("dialog"), plan.name)
    tab.press("escape")
  }

  expect saved_plan(tab) == plan and tab.is_disabled("Undo")
  bring_in(tab, Example.rotunda, :menu)
  tab.click("Replace")
  expect saved_plan(tab) == Example.rotunda.plan()
}

test "a downloaded plan opens again" {
  tab = open_with(corridor_to_pool(35))
  tab.click("Download the plan")
  [file] = tab.downloads() else panic("not one download")
  choose_example(tab, "Empty room")
  tab.click("Replace")
  expect file.name == "New floor.json" and tab.is_visible("Floor with no drain")
  choose_file(tab, file.body)
  expect saved_plan(tab) == corridor_to_pool(35) and tab.is_visible("Puddle by Pool")
}

test "a file that isn't a sound plan changes nothing" {
  tab = open_with(corridor([]))
  colliding = json.encode(corridor_to_pool(70)).replace(`"left":30`, `"left":0`)
  for text in ["", "[1]", colliding] {
    choose_file(tab, text.bytes)
    expect saved_plan(tab) == corridor([]) and tab.is_disabled("Undo")
    expect tab.count(css("dialog")) == 0
  }

  expect tab.is_visible("floor.json isn't a plan that this page can read.")
}

test "Undo brings back the plan that an example replaced" {
  tab = open_with(corridor([]))
  choose_example(tab, "Plunge room")
  tab.click("Replace")
  expect saved_plan(tab).name == "Plunge room"
  tab.click("Undo")
  expect saved_plan(tab) == corridor([])
}

test "the page says so if what it saved can't be read" {
  tab = open_blank_tab()
  tab.store(:local, "plan", "nonsense")
  tab.visit("/")
  expect tab.is_visible("The plan that was saved here couldn't be read, so this is an example.")
}
