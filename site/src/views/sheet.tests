import random
import test_tabs { BrowserTab, css }
import ../examples { Example }
import ../rules/fixture { Fixture, Level }
import ../rules/floor { Floor }
import ../rules/grid { Coordinate, Point, Room }
import ../rules/plan { Plan }
import ../rules/survey { SlabLevel, Survey }
import ../rules/units { to_mm }
import ../testing/builders { at, drain, named, on_slab, plan_of, rect, thing, with_slab_cut }
import ../testing/pages { enter, finding_rows, marks_on, open_with, saved_plan, sheet_totals }
import ../testing/rooms { corridor, corridor_to_pool, exit_corridor, on_ridge, screened_pool }
import ../words { Tenths }

with test_tabs

// The sheet as it's printed, where a table draws all its rows and not just those on the screen.
fn print_sheet(plan: Plan) -> BrowserTab {
  tab = open_with(plan)
  tab.click("Setting-out sheet")
  tab.set_printing(true)
  tab
}

test "each wall lists its marks, measured down from the level line" {
  tab = print_sheet(corridor_to_pool(85))
  expect tab.texts(css(".wall h3")) == ["North wall 4.0 m", "South wall 4.0 m", "West wall 2.0 m"]
  expect marks_on(tab, 1) == [
    "0.0 m | +40 | 960 | 972 | 28",
    "1.0 m | +50 | 950 | 962 | 38",
    "2.0 m | +60 | 940 | 952 | 48",
    "3.0 m | +85 | 915 | 927 | 73",
  ]
  expect tab.attribute(css(".wall:nth-of-type(1) .edge"), "d")
    == "M0 -26.4L100 -32.9L200 -39.5L300 -56"
  expect tab.has_text(css(".sheet header"), "4.0 m by 2.0 m, with slopes from 1.0% to 2.5%.")
  expect not tab.is_visible("Print") and not tab.is_visible("Undo")
}

test "the marks on a side wall start from its north end" {
  tab = print_sheet(plan_of(20, 30, [thing(:channel, rect(0, 0, 20, 0))]))
  expect tab.texts(css(".wall:nth-of-type(2) th"))[0] == "From north"
  expect marks_on(tab, 2).map(it => it[..11])
    == ["0.0 m | +40", "1.0 m | +50", "2.0 m | +60", "3.0 m | +70"]
}

// Each mark's distance and height, in the table that has this heading.
fn marks_under(tab: BrowserTab, heading: Str) -> List<Text> {
  index = tab.texts(css(".wall h3")).find_where(it => it == heading) else return []
  marks_on(tab, index + 1).map(it => it[..11])
}

test "each face of a block says where it is, and its marks are measured from the room's walls" {
  tab = open_with(Example.hall.plan())
  for _ in 0..3 { tab.click("Add block") }
  tab.click("Setting-out sheet")
  tab.set_printing(true)
  expect marks_under(tab, "Block 2, north face 0.5 m long, 4.8 m from the north wall")
    == ["5.9 m | +53", "6.4 m | +58"]
  expect marks_under(tab, "Block 3, north face 0.5 m long, 4.8 m from the north wall")
    == ["7.4 m | +68", "7.9 m | +73"]
  expect marks_under(tab, "Block 1, west face 0.5 m long, 4.8 m from the west wall")
    == ["3.1 m | +61", "3.6 m | +56"]
  expect marks_under(tab, "Bench, north face 2.0 m long, 5.8 m from the north wall")
      .map(it => it[..3])
    == ["1.8", "2.2", "2.8", "3.8"]
  expect tab.texts(css(".wall h3"))[..4]
    == ["North wall 9.6 m", "East wall 6.4 m", "South wall 9.6 m", "West wall 6.4 m"]
}

test "a face that runs into a pool is marked from the pool's edge, and one that's in it has no table" {
  tab = print_sheet(plan_of(60, 40, [
    thing(:channel, rect(0, 0, 0, 40)),
    thing(:pool, rect(10, 10, 20, 20), 65),
    named("Screen", thing(:block, rect(20, 15, 30, 5))),
  ]))
  expect marks_under(tab, "Screen, north face 3.0 m long, 1.5 m from the north wall")
    == ["3.0 m | +65", "3.6 m | +79", "4.0 m | +82", "5.0 m | +92"]
  expect tab.texts(css(".wall h3"))[4..].map(it => Text(it.cut_text(" face").0))
    == ["Screen, north", "Screen, east", "Screen, south"]
}

// A room with a few blocks anywhere in it, which may overlap, and which all have the same name.
fn columned_plan(seed: u32) -> Plan {
  var rng = random.new(seed)
  var plan = plan_of(50, 40, [drain(0, 0), thing(:round_pool, rect(25, 15, 16, 16), 75)])
  for id in 3..7 {
    place = rect(rng.below(40), rng.below(34), 1 + rng.below(14), 1 + rng.below(8))
    plan.put(Fixture { ..thing(:block, place), id: u32(id) }) catch _ { continue }
  }

  plan
}

// In steps of the grid, from the number that the text ends with.
fn last_distance(text: Str) -> Int? { (try Tenths.read(try text.split(' ').list().last())).units }

// Where a tiler with only the sheet would put a mark, from its table's heading and its own row.
fn place_of_mark(room: Room, heading: Str, row: Str) -> Point? {
  along = try last_distance(row.cut_text(" m").0)
  if heading.starts_with("North wall") { return at(along, 0) }
  if heading.starts_with("South wall") { return at(along, room.depth) }
  if heading.starts_with("West wall") { return at(0, along) }
  if heading.starts_with("East wall") { return at(room.width, along) }
  (before, wall) = heading.cut_text(" m from the ")
  across = try last_distance(before)
  if wall == "north wall" { at(along, across) } else { at(across, along) }
}

test "every mark can be found from the sheet alone, and has the floor's height at that place" {
  set_time_limit(5m)
  plan = columned_plan(each(1, 2, 3))
  (floor, tab) = (Floor(plan), print_sheet(plan))
  headings = tab.texts(css(".wall h3"))
  expect headings.size > 8
  for index, heading in headings {
    for row in marks_on(tab, index + 1) {
      place = place_of_mark(plan.room, heading, row) else panic("nothing places {heading}")
      expect floor.has_cell(plan.room.cell_at(place))
      expect row.split_text(" | ").list()[1] == "+{to_mm(floor.height_at(place))}"
    }
  }
}

test "the job's settings change the marks and the mortar" {
  tab = open_with(corridor([]))
  tab.click("Setting-out sheet")
  expect sheet_totals(tab) == ["8.0 m²", "384 litres", "33 bags"]
  enter(tab, "Tile and adhesive", "20")
  enter(tab, "Level line", "1200")
  enter(tab, "One bag makes", "10")
  enter(tab, "Spare mortar", "25")
  enter(tab, "Title", "East wing")
  tab.set_printing(true)
  expect sheet_totals(tab) == ["8.0 m²", "320 litres", "40 bags"]
  expect tab.is_visible("20 to 60 mm deep, under 20 mm of tile") and tab.is_visible("East wing")
  expect marks_on(tab, 1)[1] == "1.0 m | +50 | 1150 | 1170 | 30"
}

test "a door is printed at its fixed height, with a warning of its step" {
  tab = print_sheet(exit_corridor(40, exit: 66))
  expect tab.texts(css(".fixed td")).chunks(6).list().map(it => it.join(" | ")) == [
    "Channel | 0.0 m | 0.0 to 2.0 m | +40 | 960 | 8.0 m²",
    "Exit | 4.0 m | 0.0 to 2.0 m | +66 | 934 | ",
  ]
  expect tab.is_visible("Step of 14 mm at Exit")
}

test "a pool whose edge is all under a block leaves the floor alone" {
  tab = open_with(screened_pool(each(Level(200), Level(60)), 30))
  expect finding_rows(tab) == [] and not tab.is_visible("Raise the low heights")
  tab.click("Setting-out sheet")
  tab.set_printing(true)
  expect sheet_totals(tab)[1] == "576 litres"
  expect marks_on(tab, 4).map(it => it[..11])
    == ["0.0 m | +80", "1.0 m | +80", "2.0 m | +80", "3.0 m | +80"]
}

test "the floor meets the open part of a pool's edge, right up to the block that hides the rest" {
  tab = print_sheet(screened_pool(100, 20))
  expect finding_rows(tab) == []
  expect sheet_totals(tab)[1] == "596 litres"
  marks = marks_on(tab, 4)
  expect ["0.0 m | +80 ", "1.0 m | +80 ", "2.0 m | +100"].all(
    it => marks.any(m => m.starts_with(it))
  )
}

test "the printed plan has the height at each metre" {
  expect print_sheet(corridor([])).texts(css(".spot")) == ["50", "60", "70"]
}

test "every mark of the largest room is printed" {
  tab = print_sheet(plan_of(150, 150, [thing(:channel, rect(0, 0, 0, 150))]))
  expect tab.count(css(".wall td")) == 4 * 16 * 5
  expect marks_on(tab, 2).last() == "15.0 m | +190 | 810 | 822 | 178"
}

test "each mark has its bed, over the slab as it was surveyed" {
  var plan = on_slab([(0, 1000), (60, 1030)], 0, exit_corridor())
  plan.job.line_mm = 1200
  tab = print_sheet(plan)
  expect marks_on(tab, 2).map(it => it[8..]) == List.filled(3, "+100 | 1100 | 1112 | 118")
  expect sheet_totals(tab) == ["12.0 m²", "876 litres", "75 bags"]
  expect tab.texts(css(".survey th")) == ["From north", "0.0 m", "6.0 m"]
  expect tab.texts(css(".survey td")) == ["0.0 m", "1200", "1230"]

  // The drawing's 56 units go from the slab at -30 to the floor at +100.
  expect (tab.attribute(css(".wall:nth-of-type(1) .bed"), "d") else "").ends_with("L0 -12.9z")
}

test "a cut is marked on the printed plan, and the marks' beds are measured from it" {
  tab = print_sheet(with_slab_cut(on_ridge(exit_corridor())))
  expect (tab.attribute(css("path.thin"), "d") else "").contains("M28 5h3v1h-3z")
  expect tab.is_visible("Bed too thin") and marks_on(tab, 1)[3] == "3.0 m | +70 | 930 | 942 | 25"
  expect tab.has_text(css(".survey"), "The least bed is 25 mm. The slab is cut instead of raising")
}

test "no height is measured from the slab, which with no readings is said to be level" {
  tab = print_sheet(corridor([]))
  expect tab.has_text(css(".sheet header"), "Heights are in millimetres above zero")
  expect tab.has_text(css(".sheet"), "Strike a level line round the room, 1000 mm above zero")
  expect tab.texts(css(".survey p"))
    == ["The least bed is 0 mm. There are no readings, so the slab is taken to be level, at zero."]
}

test "every reading of the largest survey is printed, and fits across the paper" {
  var plan = corridor([])
  lines = List.filled_by(31, i => Coordinate(5 * i))
  plan.survey = Survey(lines, lines, it => SlabLevel.of(-(it.x + it.y) / 5))
  tab = print_sheet(plan)
  tab.resize(700, 1000)
  cells = tab.texts(css(".survey td"))
  expect cells.size == 31 * (31 + 3) and cells.last() == "1060"
  expect not tab.overflows_horizontally(css("html, .survey .part > *"))
}

test "Delete does nothing on the sheet, where the selection can't be seen" {
  tab = open_with(corridor([]))
  tab.focus("Channel on the plan")
  tab.click("Setting-out sheet")
  tab.press("delete")
  expect saved_plan(tab) == corridor([])
}
