// Takes what the tiler types or pastes into the survey, and refuses anything that it can't hold.
import unicode
import ./grid { Coordinate, Point }
import ./plan { LineHeight }
import ./survey { Lines, SlabLevel, Survey, most_lines }
import ./units { whole_number }

pub table Axis | wall: Str {
  column       | "west"
  row          | "north"
}

// Each `entry` is as the tiler wrote it.
pub type BadEntry =
  | heading(axis: Axis, entry: Text)
  | repeated(axis: Axis, entry: Text)
  | too_many(axis: Axis, entry: Text)
  | reading(place: Point, entry: Text)
  | unheaded(row: Int, entry: Text)
  | no_table

// A reading is measured down from the level line, and it's none if it's blank.
fn read_level(entry: Str, place: Point, line_mm: LineHeight) -> SlabLevel? fails BadEntry {
  if entry.is_empty() { return none }
  reading = whole_number(entry, 1.0) else fail BadEntry.reading(place, entry)
  some(SlabLevel.of(line_mm - reading) else fail BadEntry.reading(place, entry))
}

// Puts a new line among the others, and returns its distance from the wall.
fn add_heading(edit lines: Lines, axis: Axis, entry: Str) -> Coordinate fails BadEntry {
  steps = whole_number(entry, 10.0) else fail BadEntry.heading(axis, entry)
  line = Coordinate.of(steps) else fail BadEntry.heading(axis, entry)
  if lines.has(line) { fail BadEntry.repeated(axis, entry) }
  if lines.size == most_lines { fail BadEntry.too_many(axis, entry) }
  lines = (lines + [line]).sorted()
  line
}

pub fn with_reading(survey: Survey, place: Point, entry: Str, line_mm: LineHeight) -> Survey
    fails BadEntry {
  level = read_level(unicode.trim(entry), place, line_mm)
  Survey(survey.columns, survey.rows, it => if it == place { level } else { survey.level_at(it) })
}

pub fn with_line(survey: Survey, axis: Axis, entry: Str) -> Survey fails BadEntry {
  var lines: Lines = lines_of(survey, axis)
  _ = add_heading(edit lines, axis, unicode.trim(entry))
  with_lines(survey, axis, lines)
}

pub fn without_line(survey: Survey, axis: Axis, line: Int) -> Survey {
  with_lines(survey, axis, lines_of(survey, axis).filter(it => it != line))
}

fn lines_of(survey: Survey, axis: Axis) -> Lines {
  if axis == :column { survey.columns } else { survey.rows }
}

fn with_lines(survey: Survey, axis: Axis, lines: Lines) -> Survey {
  match axis {
    :column => Survey(lines, survey.rows, it => survey.level_at(it))
    :row => Survey(survey.columns, lines, it => survey.level_at(it))
  }
}

// Reads a whole table. Its first line has the columns' headings, after a corner that's ignored, and
// each other line begins with its row's. They may come in any order.
pub fn read_table(text: Str, line_mm: LineHeight) -> Survey fails BadEntry {
  table_rows = text.lines().map(entries_in).filter(it => not it.is_empty())
  if table_rows.size < 2 or table_rows[0].size < 2 { fail BadEntry.no_table }

  var columns: Lines = [], rows: Lines = [], across = List<Int>(), levels = Map<Point, SlabLevel>()
  for entry in table_rows[0][1..] { across.push(add_heading(edit columns, :column, entry)) }
  for entries in table_rows[1..] {
    y = add_heading(edit rows, :row, entries[0])
    for column, entry in entries[1..] {
      if entry.is_empty() { continue }
      place = Point { x: across.get(column) else fail BadEntry.unheaded(y, entry), y }
      if read_level(entry, place, line_mm) is some(level) { levels[place] = level }
    }
  }

  Survey(columns, rows, it => levels.get(it))
}

// It leaves off the blanks at the end of the line.
fn entries_in(line: Str) -> List<Text> {
  var entries = List<Text>()
  for entry in line.split(if line.has('\t') { '\t' } else { ',' }) {
    entries.push(unicode.trim(entry))
  }

  while entries.last() == "" { _ = entries.pop() }
  entries
}
