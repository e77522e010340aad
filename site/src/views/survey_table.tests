import random
import test_tabs { BrowserTab, css }
import ../rules/plan { Plan }
import ../rules/survey { SlabLevel }
import ../testing/builders { on_slab, plan_of, rect, thing }
import ../testing/pages {
  enter, finding_rows, finding_titles, mortar, open_with, reasons, saved_plan, sheet_totals, totals,
}
import ../testing/rooms { exit_corridor }

with test_tabs

fn open_slab(plan: Plan) -> BrowserTab {
  tab = open_with(plan)
  tab.click("Slab")
  tab
}

fn reading(east: Str, south: Str) -> Text { "Reading at {east} m east, {south} m south" }

fn headings(tab: BrowserTab) -> (List<Text>, List<Text>) {
  (tab.texts(css("thead .heading")), tab.texts(css("tbody .heading")))
}

fn square_room() -> Plan { plan_of(40, 40, [thing(:channel, rect(0, 0, 0, 40))]) }

const pasted = ",1.0,3.0\n1.0,1000,980\n3.0,1008,"

fn paste_table(tab: BrowserTab, text: Str) {
  tab.click("Paste a table")
  tab.type("Headings and readings", text)
  tab.click("Use this table")
}

test "the table starts blank, at every metre and the far walls" {
  tab = open_slab(exit_corridor(25))
  expect headings(tab) == (["0.0", "1.0", "2.0", "2.5"], ["0.0", "1.0", "2.0"])
  expect tab.value(reading("2.5", "2.0")) == "" and tab.value("Least bed") == "0"
  expect not tab.is_checked("Cut the slab instead of raising the floor")
}

test "readings change the mortar, and the level line changes only the readings" {
  tab = open_slab(exit_corridor())
  expect totals(tab)[1..] == ["696 litres", "28–88 mm"]
  enter(tab, reading("0.0", "0.0"), "1000")
  enter(tab, reading("6.0", "0.0"), "1030")
  expect totals(tab)[1..] == ["876 litres", "28–118 mm"] and finding_rows(tab) == []
  enter(tab, "Level line", "1200")
  expect (tab.value(reading("0.0", "0.0")), tab.value(reading("6.0", "0.0"))) == ("1200", "1230")
  expect totals(tab)[1..] == ["876 litres", "28–118 mm"]
}

test "a bad reading is turned down, and clearing the last one leaves no survey" {
  tab = open_slab(exit_corridor())
  enter(tab, reading("1.0", "2.0"), "985")
  enter(tab, reading("1.0", "2.0"), "1201")
  expect tab.is_visible(
    "“1201” can't be the reading at 1.0 m from the west wall, 2.0 m from the north wall. It has to be from 800 to 1200, in whole millimetres."
  )
  expect tab.value(reading("1.0", "2.0")) == "985"
  enter(tab, reading("1.0", "2.0"), "")
  expect saved_plan(tab) == exit_corridor()
}

test "rows and columns are added in their places, and removed with their readings" {
  tab = open_slab(on_slab([(0, 1000), (60, 1030)], 0, exit_corridor()))
  enter(tab, "New column, from the west wall", "2.5")
  enter(tab, "New row, from the north wall", "15")
  enter(tab, "New row, from the north wall", "0")
  expect tab.is_visible("Two rows can't both be headed “0”.")
  expect headings(tab) == (["0.0", "2.5", "6.0"], ["0.0", "15.0"])
  expect tab.value(reading("6.0", "0.0")) == "1030" and mortar(tab) == "876 litres"
  tab.click("Remove the column at 0.0 m")
  expect mortar(tab) == "1,056 litres"
  tab.click("Remove the row at 0.0 m")
  expect headings(tab) == (["2.5", "6.0"], ["15.0"]) and mortar(tab) == "696 litres"
  tab.click("Remove the row at 15.0 m")
  expect tab.is_visible("There are no rows.")
}

test "a pasted table replaces the survey as one step, and a resize leaves it alone" {
  tab = open_slab(square_room())
  if each(true, false) {
    paste_table(tab, pasted)
  } else {
    tab.paste(reading("2.0", "1.0"), pasted.replace(",", "\t"))
  }

  expect headings(tab) == (["1.0", "3.0"], ["1.0", "3.0"]) and mortar(tab) == "640 litres"
  expect tab.value(reading("3.0", "1.0")) == "980" and tab.value(reading("3.0", "3.0")) == ""
  survey = saved_plan(tab).survey
  enter(tab, "Room width", "2")
  expect saved_plan(tab).survey == survey and saved_plan(tab).room.width == 20
  tab.click("Undo")
  tab.click("Undo")
  expect saved_plan(tab) == square_room() and tab.is_disabled("Undo")
}

test "one bad entry refuses the whole paste, and is named" {
  tab = open_slab(square_room())
  for entry in ["98x", "1201", "799"] {
    paste_table(tab, pasted.replace("980", entry))
    expect tab.has_text(
      css("dialog .alert"),
      "“{entry}” can't be the reading at 3.0 m from the west",
    )
    tab.click("Cancel")
  }

  tab.paste(reading("2.0", "1.0"), pasted.replace(",3.0", ",1.0"))
  expect tab.is_visible("Two columns can't both be headed “1.0”.")
  expect saved_plan(tab) == square_room() and tab.is_disabled("Undo")
  for entry in ["1200", "800"] {
    paste_table(tab, pasted.replace("980", entry))
    expect tab.value(reading("3.0", "1.0")) == entry
    tab.click("Undo")
    expect saved_plan(tab) == square_room()
  }
}

test "the least bed raises the floor, unless the slab is to be cut" {
  tab = open_slab(on_slab([(20, 1000), (30, 960), (40, 1000)], 0, exit_corridor()))
  enter(tab, "Least bed", "25")
  expect finding_titles(tab) == ["Step of 5.7 mm at Exit"]
  tab.click("Cut the slab instead of raising the floor")
  expect finding_titles(tab) == ["Bed too thin"]
  tab.click("Undo")
  expect not tab.is_checked("Cut the slab instead of raising the floor")
  enter(tab, "Least bed", "101")
  expect tab.value("Least bed") == "25" and totals(tab)[1..] == ["654 litres", "25–94 mm"]
}

test "Delete does nothing here, where the selection can't be seen" {
  tab = open_with(square_room())
  tab.focus("Channel on the plan")
  tab.click("Slab")
  tab.press("delete")
  expect saved_plan(tab) == square_room()
}

test "a paste fills the cell that it's made in, even if that's just been cleared or typed in" {
  tab = open_slab(square_room())
  cell = reading("3.0", "1.0")
  if each(true, false) {
    enter(tab, cell, "995")
    tab.type(cell, "")
  } else {
    tab.type(cell, "995")
  }

  tab.paste(cell, pasted)
  expect tab.value(cell) == "980" and tab.is_focused(cell)
  for _ in 0..2 {
    tab.click("Setting-out sheet")
    tab.set_printing(true)
    expect tab.texts(css(".survey td")) == ["1.0 m", "1000", "980", "3.0 m", "1008", ""]
    expect sheet_totals(tab)[1..] == ["640 litres", "55 bags"]
    tab.set_printing(false)
    tab.reload()
  }
}

test "a thin bed that a paste shows is still listed once the cursor has left its cell" {
  tab = open_slab(square_room())
  cell = reading("3.0", "1.0")
  enter(tab, "Least bed", "25")
  tab.click("Cut the slab instead of raising the floor")
  enter(tab, cell, "995")
  tab.type(cell, "")
  tab.paste(cell, pasted.replace("980", "950"))
  tab.press("tab")
  expect finding_titles(tab) == ["Bed too thin"] and mortar(tab) == "483 litres"
  expect reasons(tab)[0].contains("with 83 litres of slab to cut out")
}

table Entry | text: Str {
  blank     | ""
  low       | "1008"
  high      | "980"
  bad       | "98x"
}

// What the survey should hold, and what's been typed at the cursor but not yet entered.
data ModelTable { readings: List<Text>, cursor: Size = 0, typed: Entry? = none }

fn ModelTable.finish_typing(edit self) {
  if @typed.take() is some(entry) and entry != :bad { @readings[@cursor] = entry.text }
}

// The steps are all drawn in one tab, since a new one takes seconds to open.
test "the cells show what's saved, which is whatever was last entered or pasted" {
  set_time_limit(5m)
  tab = open_slab(on_slab([(10, 980), (30, 1008)], 0, square_room()))
  cells = [reading("1.0", "0.0"), reading("3.0", "0.0")]
  var model = ModelTable { readings: ["980", "1008"] }, rng = random.new(1)
  for _ in 0..150 {
    (cell, entry, other) = (model.cursor, Entry.all[rng.below(4)], Entry.all[rng.below(4)])
    match rng.below(6) {
      0 => {
        tab.focus(cells[1 - cell])
        model.finish_typing()
        model.cursor = 1 - cell
      }
      1 => {
        tab.press_in(cells[cell], "enter")
        model.finish_typing()
      }
      2 | 3 => {
        tab.type(cells[cell], entry.text)
        model.typed = entry
      }
      else => {
        tab.paste(cells[cell], ",1.0,3.0\n0.0,{entry.text},{other.text}")
        if entry != :bad and other != :bad {
          model = ModelTable { readings: [entry.text, other.text], cursor: cell }
        }
      }
    }

    var shown = copy model.readings
    if model.typed is some(typed) { shown[model.cursor] = typed.text }
    expect cells.map(it => tab.value(it)) == shown
    expect saved_plan(tab).survey?.levels
      == [model.readings.map(it => it.to_int().map(mm => SlabLevel(1000 - mm)))]
  }
}
