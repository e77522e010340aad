import test_tabs { BrowserTab, css, open_blank_tab, open_tab, wait }
import ../examples { Example }
import ../rules/grid { Room }
import ../rules/plan { Plan, Slopes }
import ../testing/builders { drain, on_slab }
import ../testing/pages { enter, finding_rows, open_with, saved_plan, sheet_totals }
import ../testing/rooms { corridor, corridor_to_pool, exit_corridor, hopeless, sauna }

with test_tabs

fn choose_file(tab: BrowserTab, bytes: [u8]) {
  tab.add_file("floor.json", "application/json", bytes)
  tab.type(css("input[type=file]"), "floor.json")
}

fn choose_example(tab: BrowserTab, title: Str) {
  tab.click("Start from")
  tab.click(title)
}

fn own_plan() -> Plan {
  var plan = exit_corridor(depth: 10, others: [sauna(100)])
  plan.name = "Corridor"
  plan
}

test "choosing an example and then reloading doesn't lose a plan" {
  tab = open_with(own_plan())
  choose_example(tab, "Empty room")
  tab.reload()
  expect saved_plan(tab) == own_plan()
}

test "Cancel and Escape leave the plan, its history and the selection as they were" {
  tab = open_with(own_plan())
  tab.click("Add block")
  tab.click("Undo")
  tab.click("Sauna on the plan")
  choose_example(tab, "Empty room")
  expect tab.is_visible("Replace Corridor?")

  // The page's own keys mustn't reach the plan that's behind the question.
  tab.press("delete")
  tab.press("ctrl+shift+z")
  if each(true, false) { tab.click("Cancel") } else { tab.press("escape") }
  expect tab.count(css("dialog")) == 0 and tab.count(css(".handle")) == 2
  expect tab.is_disabled("Undo") and tab.is_enabled("Redo") and tab.downloads().is_empty()
  tab.reload()
  expect saved_plan(tab) == own_plan() and tab.is_visible("Sauna on the plan")
}

test "a plan can be downloaded before it's replaced, and Undo still brings it back" {
  tab = open_with(own_plan())
  bring_in(tab, Example.empty, each(Way.menu, Way.file))
  tab.click("Download and replace")
  [file] = tab.downloads() else panic("not one download")
  expect file.name == "Corridor.json" and file.body == json.encode(own_plan()).bytes
  expect saved_plan(tab) == Example.empty.plan() and tab.is_visible("Floor with no drain")
  tab.click("Undo")
  expect saved_plan(tab) == own_plan()
}

test "during a search, it's the tiler's plan that's downloaded, and not the one on trial" {
  plan = hopeless()
  tab = open_with(plan)
  tab.click("Find better places for the drains")
  wait(200ms)
  choose_example(tab, "Empty room")
  tab.click("Download and replace")
  wait(3s)
  expect tab.downloads()[0].body == json.encode(plan).bytes
  expect saved_plan(tab) == Example.empty.plan()
}

test "if another tab changes the plan meanwhile, the question names the new one" {
  tab = open_with(own_plan())
  choose_example(tab, "Empty room")
  other = open_tab("/")
  choose_file(other, json.encode(corridor([])).bytes)
  other.click("Replace")
  expect tab.is_visible("Replace New floor?")
}

test "an example is replaced with no question, until it's been changed" {
  tab = open_tab("/")
  choose_example(tab, "Plunge room")
  expect tab.count(css("dialog")) == 0 and saved_plan(tab) == Example.rotunda.plan()
  tab.press_in("Drain A on the plan", "right")
  choose_example(tab, "Plunge room")
  expect tab.is_visible("Replace Plunge room?")
}

test "opening the plan that's already there asks nothing" {
  tab = open_with(own_plan())
  choose_file(tab, json.encode(own_plan()).bytes)
  expect tab.count(css("dialog")) == 0 and tab.is_disabled("Undo")
}

type Way = menu | file

fn bring_in(tab: BrowserTab, example: Example, way: Way) {
  match way {
    :menu => choose_example(tab, example.title)
    :file => choose_file(tab, json.encode(example.plan()).bytes)
  }
}

// An example that has had just one change, to each of the things that a plan holds.
fn changed_examples() -> List<Plan> {
  var plans = List.filled(8, Example.empty.plan())
  plans[0].name = "My room"
  plans[1].resize(Room { width: 61, depth: 40 }) catch _ { panic("it has room to grow") }
  plans[2].put(drain(5, 5)) catch _ { panic("the room is empty") }
  plans[3].slopes = Slopes { least: 11, most: 25 }
  plans[4].job.tile_mm = 13
  plans[5].job.least_bed_mm = 1
  plans[6].job.is_slab_cut = true
  plans[7] = on_slab([(0, 1000)], 0, plans[7])
  plans
}

test "however little of a plan is the tiler's own, nothing replaces it until they agree" {
  set_time_limit(120s)
  plan = each(changed_examples())
  tab = open_with(plan)
  for way in Way.all {
    bring_in(tab, Example.empty, way)
    expect saved_plan(tab) == plan and tab.has_text(css("dialog"), plan.name)
    tab.press("escape")
  }

  expect saved_plan(tab) == plan and tab.is_disabled("Undo")
  bring_in(tab, Example.rotunda, :menu)
  tab.click("Replace")
  expect saved_plan(tab) == Example.rotunda.plan()
}

test "a downloaded plan opens again" {
  tab = open_with(corridor_to_pool(35))
  tab.click("Download the plan")
  [file] = tab.downloads() else panic("not one download")
  choose_example(tab, "Empty room")
  tab.click("Replace")
  expect file.name == "New floor.json" and tab.is_visible("Floor with no drain")
  choose_file(tab, file.body)
  expect saved_plan(tab) == corridor_to_pool(35) and tab.is_visible("Puddle by Pool")
}

test "one reading survives a reload and a download, and makes an example the tiler's own" {
  field = "Reading at 2.0 m east, 1.0 m south"
  tab = open_with(Example.rotunda.plan())
  tab.click("Slab")
  enter(tab, field, "985")
  tab.reload()
  tab.click("Slab")
  expect tab.value(field) == "985"
  choose_example(tab, "Plunge room")
  expect tab.is_visible("Replace Plunge room?")
  tab.click("Download and replace")
  expect tab.value(field) == ""
  choose_file(tab, tab.downloads()[0].body)
  expect tab.value(field) == "985"
}

// This is as it was downloaded before plans had a survey.
const old_hall = `{"name":"Thermal hall","room":{"width":96,"depth":64},"fixtures":[{"id":1,"name":"Drain A","kind":"channel","rect":{"left":8,"top":35,"right":32,"bottom":35},"level":48,"is_flush":false},{"id":2,"name":"Drain B","kind":"round_drain","rect":{"left":56,"top":13,"right":56,"bottom":13},"level":42,"is_flush":false},{"id":3,"name":"Drain C","kind":"round_drain","rect":{"left":48,"top":50,"right":48,"bottom":50},"level":42,"is_flush":false},{"id":4,"name":"Warm pool","kind":"pool","rect":{"left":0,"top":0,"right":38,"bottom":22},"level":74,"is_flush":false},{"id":5,"name":"Cold plunge","kind":"round_pool","rect":{"left":66,"top":18,"right":86,"bottom":38},"level":72,"is_flush":false},{"id":6,"name":"Changing rooms","kind":"door","rect":{"left":0,"top":48,"right":0,"bottom":58},"level":72,"is_flush":false},{"id":7,"name":"Steam room","kind":"door","rect":{"left":76,"top":64,"right":86,"bottom":64},"level":72,"is_flush":false},{"id":8,"name":"Bench","kind":"block","rect":{"left":18,"top":58,"right":38,"bottom":64},"level":40,"is_flush":false}],"slopes":{"least":10,"most":25},"job":{"tile_mm":12,"spare_percent":10,"bag_litres":13,"line_mm":1000}}`

test "an older file has no survey, and a slab that's 10 mm lower only takes more mortar" {
  tab = open_with(Example.empty.plan())
  choose_file(tab, old_hall.bytes)
  expect saved_plan(tab) == Example.hall.plan()
  tab.click("Setting-out sheet")
  (findings, heights) = (finding_rows(tab), tab.texts(css(".spot")))
  expect sheet_totals(tab)[1..] == ["2,481 litres", "210 bags"] and findings.size == 2
  tab.click("Slab")
  enter(tab, "Reading at 2.0 m east, 1.0 m south", "1010")
  tab.click("Setting-out sheet")
  expect sheet_totals(tab)[1..] == ["2,968 litres", "252 bags"]
  expect (findings, heights) == (finding_rows(tab), tab.texts(css(".spot")))
}

test "a file that isn't a sound plan changes nothing" {
  tab = open_with(corridor([]))
  colliding = json.encode(corridor_to_pool(70)).replace(`"left":30`, `"left":0`)
  for text in ["", "[1]", colliding] {
    choose_file(tab, text.bytes)
    expect saved_plan(tab) == corridor([]) and tab.is_disabled("Undo")
    expect tab.count(css("dialog")) == 0
  }

  expect tab.is_visible("floor.json isn't a plan that this page can read.")
}

test "Undo brings back the plan that an example replaced" {
  tab = open_with(corridor([]))
  choose_example(tab, "Plunge room")
  tab.click("Replace")
  expect saved_plan(tab).name == "Plunge room"
  tab.click("Undo")
  expect saved_plan(tab) == corridor([])
}

test "the page says so if what it saved can't be read" {
  tab = open_blank_tab()
  tab.store(:local, "plan", "nonsense")
  tab.visit("/")
  expect tab.is_visible("The plan that was saved here couldn't be read, so this is an example.")
}
