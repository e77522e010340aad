// Opening the page in a test, working it and reading it back.
import json
import test_tabs { BrowserTab, css, open_blank_tab }
import ../rules/fixture { Fixture }
import ../rules/plan { Plan }

pub fn open_with(plan: Plan) -> BrowserTab {
  tab = open_blank_tab()
  tab.store(:local, "plan", json.encode(plan))
  tab.resize(1400, 900)
  tab.visit("/")
  tab
}

pub fn saved_plan(tab: BrowserTab) -> Plan {
  json.try_decode<Plan>(tab.stored(:local, "plan") else "") else panic("no plan is saved")
}

pub fn saved_fixture(tab: BrowserTab, id: u32) -> Fixture {
  saved_plan(tab).find(id) else panic("there's no fixture {id}")
}

// Moves the pointer to a place on the plan, in steps of the grid.
pub fn point_to(tab: BrowserTab, x: Int, y: Int) { tab.point_at(css("#plan"), F64(x), F64(y)) }

pub fn enter(tab: BrowserTab, field: Str, text: Str) {
  tab.type(field, text)
  tab.press("enter")
}

// Presses Tab until the target has the focus.
pub fn tab_to(tab: BrowserTab, target: Str) {
  for _ in 0..40 {
    tab.press("tab")
    if tab.is_focused(target) { return }
  }

  panic("Tab never reaches {target}")
}

// Each of these has an item for every finding that's listed, in order. A row is all of its words.
pub fn finding_rows(tab: BrowserTab) -> List<Text> { tab.texts(css(".findings li")) }
pub fn finding_titles(tab: BrowserTab) -> List<Text> { tab.texts(css(".findings strong")) }
pub fn reasons(tab: BrowserTab) -> List<Text> { tab.texts(css(".reason")) }
pub fn remedies(tab: BrowserTab) -> List<Text> { tab.texts(css(".remedy")) }

// The floor's area, the mortar and the bed's depth, as they're shown beside the plan.
pub fn totals(tab: BrowserTab) -> List<Text> { tab.texts(css(".totals dd")) }
pub fn floor_area(tab: BrowserTab) -> Text { totals(tab)[0] }
pub fn mortar(tab: BrowserTab) -> Text { totals(tab)[1] }

// The floor's area, the mortar and the bags to order, as they're shown on the sheet.
pub fn sheet_totals(tab: BrowserTab) -> List<Text> {
  tab.texts(css(".quantities dd:first-of-type"))
}

// The rows of the nth wall's table on the sheet, counting from 1.
pub fn marks_on(tab: BrowserTab, wall: Int) -> List<Text> {
  tab.texts(css(".wall:nth-of-type({wall}) td")).chunks(5).list().map(it => it.join(" | "))
}
