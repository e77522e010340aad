// Works out the slab's height under every cell, from the survey.
import ./grid { Point, Room }
import ./survey { SlabLevel, Survey }
import ./units { microns_per_mm }

// In micrometres above zero. They're rounded up, so that no bed is thinner than it's thought to be.
pub fn slab_heights(room: Room, survey: Survey?) -> List<Int> {
  claim result.size == room.cell_count()
  claim survey is not none or every height in result { height == 0 }

  level = List.filled(room.cell_count(), 0)
  measured = (survey else return level).trimmed()
  if measured.rows.is_empty() { return level }

  levels = filled_in(measured)
  across = List.filled_by(room.width + 1, x => span_at(measured.columns.map(it => Int(it)), x))
  down = List.filled_by(room.depth + 1, y => span_at(measured.rows.map(it => Int(it)), y))
  List.filled_by(room.cell_count(), cell => {
    Point { x, y } = room.point_of(cell)
    (north, south) = (levels[down[y].from], levels[down[y].to])
    along_north = across[x].blend(north[across[x].from], north[across[x].to])
    along_south = across[x].blend(south[across[x].from], south[across[x].to])
    (down[y].blend(along_north, along_south) * microns_per_mm).ceil_div(
      across[x].length * down[y].length
    )
  })
}

fn filled_in(survey: Survey) -> List<List<Int>> {
  readings = survey.readings()
  survey.rows.map(y => survey.columns.map(x => {
    point = Point { x, y }
    Int(survey.level_at(point) else nearest(readings, point))
  }))
}

// Of those that are equally near, it takes the highest.
fn nearest(readings: [(Point, SlabLevel)], to: Point) -> SlabLevel {
  found = readings.min_by(((at, level)) => ((at.x - to.x).pow(2) + (at.y - to.y).pow(2), -level))
  (found else panic("a table that's been trimmed has a reading in each row")).1
}

// A place that's `along` steps of the `length` between two lines, which are given by position.
data Span { from: Size, to: Size, along: Int = 0, length: Int = 1 }

// The height at that place, times the span's length.
fn Span.blend(self, at_from: Int, at_to: Int) -> Int {
  at_from * (@length - @along) + at_to * @along
}

// Beyond the first or the last line, both ends are that line.
fn span_at(lines: [Int], place: Int) -> Span {
  to = lines.find_where(it => it >= place)
    else return Span { from: lines.size - 1, to: lines.size - 1 }
  if to == 0 { return Span { from: 0, to: 0 } }
  Span { from: to - 1, to, along: place - lines[to - 1], length: lines[to] - lines[to - 1] }
}
