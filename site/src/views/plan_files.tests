import test_tabs { BrowserTab, css, open_blank_tab }
import ../examples { Example }
import ../pages { open_with, saved_plan }
import ../rules/grid { Room }
import ../rules/plan { Plan, Slopes }
import ../rules/samples { corridor, corridor_to_pool, passage, sauna }

with test_tabs

fn choose_file(tab: BrowserTab, bytes: [u8]) {
  tab.add_file("floor.json", "application/json", bytes)
  tab.type(css("input[type=file]"), "floor.json")
}

fn choose_example(tab: BrowserTab, title: Str) {
  tab.click("Start from")
  tab.click(title)
}

fn own_plan() -> Plan { passage(40, 100, [sauna(100)]) }

test "choosing an example and then reloading doesn't lose a plan" {
  tab = open_with(own_plan())
  choose_example(tab, "Empty room")
  tab.reload()
  expect saved_plan(tab) == own_plan()
}

type Way = menu | file

fn bring_in(tab: BrowserTab, example: Example, way: Way) {
  match way {
    :menu => choose_example(tab, example.title)
    :file => choose_file(tab, json.encode(example.plan()).bytes)
  }
}

// An example that has had just one change, to each of the things that a plan holds.
fn changed_examples() -> List<Plan> {
  var plans = List.filled(5, Example.rotunda.plan())
  plans[0].name = "My room"
  plans[1].resize(Room { width: 65, depth: 64 }) catch _ { panic("it has room to grow") }
  plans[2].remove(1)
  plans[3].slopes = Slopes { least: 11, most: 25 }
  plans[4].job.tile_mm = 13
  plans
}

test "however little of a plan is the tiler's own, nothing replaces it until they agree" {
  set_time_limit(120s)
  (plan, way) = (each(changed_examples()), each(Way.menu, Way.file))
  tab = open_with(plan)
  for example in [Example.rotunda, Example.empty] {
    bring_in(tab, example, way)
    expect saved_plan(tab) == plan and tab.has_text(css("dialog"), plan.name)
    tab.press("escape")
  }

  expect saved_plan(tab) == plan and tab.is_disabled("Undo")
  bring_in(tab, Example.empty, way)
  tab.click("Replace")
  expect saved_plan(tab) == Example.empty.plan()
}

test "a downloaded plan opens again" {
  tab = open_with(corridor_to_pool(35))
  tab.click("Download the plan")
  [file] = tab.downloads() else panic("not one download")
  tab.click("Start from")
  tab.click("Empty room")
  expect file.name == "New floor.json" and tab.is_visible("Floor with no drain")
  choose_file(tab, file.body)
  expect saved_plan(tab) == corridor_to_pool(35) and tab.is_visible("Puddle by Pool")
}

test "a file that isn't a sound plan changes nothing" {
  tab = open_with(corridor([]))
  colliding = json.encode(corridor_to_pool(70)).replace(`"left":30`, `"left":0`)
  for text in ["", "[1]", colliding] {
    choose_file(tab, text.bytes)
    expect saved_plan(tab) == corridor([]) and tab.is_disabled("Undo")
  }

  expect tab.is_visible("floor.json isn't a plan that this page can read.")
}

test "Undo brings back the plan that an example replaced" {
  tab = open_with(corridor([]))
  tab.click("Start from")
  tab.click("Plunge room")
  expect saved_plan(tab).name == "Plunge room"
  tab.click("Undo")
  expect saved_plan(tab) == corridor([])
}

test "the page says so if what it saved can't be read" {
  tab = open_blank_tab()
  tab.store(:local, "plan", "nonsense")
  tab.visit("/")
  expect tab.is_visible("The plan that was saved here couldn't be read, so this is an example.")
}
