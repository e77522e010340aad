// The slab's heights as they were measured, at the crossings of some columns and rows. It holds
// heights and not readings, so that the slab stays put when the level line is moved.
import json { Json }
import ./grid { Coordinate, Point, Room, steps_per_metre }

pub const most_lines = 31
pub const furthest_from_zero = 200

// In millimetres above zero.
pub type SlabLevel = Int where -furthest_from_zero <= it <= furthest_from_zero

// The columns' distances from the west wall, or the rows' from the north wall, in order.
pub type Lines = List<Coordinate>
  where it.size <= most_lines and every i in 1..it.size { it[i - 1] < it[i] }

// `levels` has a list for each row.
pub data Survey is Json { columns: Lines, rows: Lines, levels: List<List<SlabLevel?>> }
  where levels.size == rows.size and every row in levels { row.size == columns.size }

pub fn Survey.new(columns: Lines, rows: Lines, level_at: pure fn(Point) -> SlabLevel?) -> Survey {
  Survey { columns, rows, levels: rows.map(y => columns.map(x => level_at(Point { x, y }))) }
}

// It has a line at every metre, and at the far walls.
pub fn blank_survey(room: Room) -> Survey {
  Survey(lines_across(room.width), lines_across(room.depth), _ => none)
}

fn lines_across(side: Coordinate) -> Lines {
  List.filled_by(side.ceil_div(steps_per_metre) + 1, i => min(i * steps_per_metre, side))
}

// It's none for a blank, and for a place that isn't in the table.
pub fn Survey.level_at(self, point: Point) -> SlabLevel? {
  @levels[try @rows.find_where(it => it == point.y)][try @columns.find_where(it => it == point.x)]
}

pub fn Survey.readings(self) -> List<(Point, SlabLevel)> {
  var found = List<(Point, SlabLevel)>()
  for row, y in @rows {
    for column, x in @columns {
      found.push((Point { x, y }, @levels[row][column] else continue))
    }
  }

  found
}

// Leaves out the rows and columns that are wholly blank.
pub fn Survey.trimmed(self) -> Survey {
  points = @readings().map(it => it.0)
  columns = @columns.filter(x => points.any(it => it.x == x))
  Survey(columns, @rows.filter(y => points.any(it => it.y == y)), it => @level_at(it))
}
