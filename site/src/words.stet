// How the page writes its numbers, and says why something can't be done.
import ./rules/grid { Point, longest_side }
import ./rules/plan { Refusal, most_fixtures }
import ./rules/quantities { quarters_per_square_metre }
import ./rules/survey { furthest_from_zero, most_lines }
import ./rules/surveying { BadEntry }
import ./rules/units { microns_per_mm, to_mm }

// Steps of the grid are tenths of a metre, and a slope is in tenths of a percent.
pub type Tenths = Decimal(1)

pub fn metres(steps: Int) -> Text { "{Tenths.units(steps)} m" }

pub fn percent(slope: Int) -> Text { "{Tenths.units(slope)}%" }

// A height above zero, from micrometres.
pub fn height_text(microns: Int) -> Text {
  mm = to_mm(microns)
  sign = if mm > 0 { "+" } else if mm < 0 { "−" } else { "" }
  "{sign}{mm.abs()} mm"
}

// A cut is rounded up, so that it's always deep enough.
pub fn cut_text(microns: Int) -> Text { "{microns.ceil_div(microns_per_mm)} mm" }

// It reads on from "at".
pub fn place_text(point: Point) -> Text {
  across = if point.x == 0 { "the west wall" } else { "{metres(point.x)} from the west wall" }
  down = if point.y == 0 { "by the north wall" } else { "{metres(point.y)} from the north wall" }
  "{across}, {down}"
}

// A step is rounded up to a tenth of a millimetre, so that it never reads as one that's allowed.
pub fn fine_mm(microns: Int) -> Text {
  tenths = microns.ceil_div(100)
  if tenths % 10 == 0 { "{tenths / 10} mm" } else { "{Tenths.units(tenths)} mm" }
}

// A small area gets more places, so that one that's there never reads as nothing.
pub fn area_text(quarters: Int) -> Text {
  if 0 < quarters < 4 { return "under 0.01 m²" }
  places = if 0 < quarters < 40 { 2 } else { 1 }
  "{(F64(quarters) / F64(quarters_per_square_metre)).to_fixed(places)} m²"
}

pub fn refusal_text(refusal: Refusal) -> Text {
  match refusal {
    :out_of_place(name) => "{name} wouldn't fit in the room."
    :collision(name, other) => "{name} would run into {other}."
    :corner(name, other) =>
      "{name} would only touch {other} at a corner. Overlap them, or leave a gap."
    :no_space(kind) => "There's no clear space for a new {kind.title.lower_ascii()}."
    :full => "A plan can hold {most_fixtures} things."
  }
}

pub fn bad_entry_text(bad: BadEntry, line_mm: Int) -> Text {
  match bad {
    :heading(axis, entry) => "{quoted(entry)} can't head a {axis.name}. It has to be from 0 to {metres(longest_side)}, in steps of 0.1."
    :repeated(axis, entry) => "Two {axis.name}s can't both be headed {quoted(entry)}."
    :too_many(axis, entry) =>
      "There's no room for the {axis.name} headed {quoted(entry)}. A table can have {most_lines}."
    :reading(place, entry) =>
      "{quoted(entry)} can't be the reading at {place_text(place)}. It has to be from "
        + "{line_mm - furthest_from_zero} to {line_mm + furthest_from_zero}, in whole millimetres."
    :unheaded(row, entry) =>
      "{quoted(entry)}, in the row at {metres(row)}, has no heading above it."
    :no_table => "A table needs a line of headings, and then a line for each row."
  }
}

// What's pasted by mistake may be a whole paragraph.
fn quoted(entry: Str) -> Text {
  if entry.is_empty() { return "A blank" }
  if entry.size > 40 { "“{entry.first_bytes(40)}…”" } else { "“{entry}”" }
}

expect (metres(25), percent(10), height_text(71_500)) == ("2.5 m", "1.0%", "+72 mm")
expect [0, 1, 12, 840].map(area_text) == ["0.0 m²", "under 0.01 m²", "0.03 m²", "2.1 m²"]
expect [2001, 2400, 13_950].map(fine_mm) == ["2.1 mm", "2.4 mm", "14 mm"]
expect [1, 7000, 7001].map(cut_text) == ["1 mm", "7 mm", "8 mm"]
expect place_text(Point { x: 30, y: 0 }) == "3.0 m from the west wall, by the north wall"
expect [-8000, -400, 400].map(height_text) == ["−8 mm", "0 mm", "0 mm"]
