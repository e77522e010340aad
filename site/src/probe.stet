// The cell that the pointer is over, and what can be said about it.
import ./drawing/outline { Spot }
import ./editor
import ./rules/floor { Floor }
import ./rules/grid { Point }
import ./words { height_text, metres }

var place: Point? = none

// It's none unless the pointer is over floor. The room may have changed since the pointer moved.
pub live cell: Size? = if @place is some(point) and not editor.is_on_trial {
  floor_cell(editor.floor, point)
} else {
  none
}

pub live reading: Text? = @cell.map(it => describe(editor.floor, it))

pub fn move_to(spot: Spot?) { @place = spot.map(it => it.nearest_point()) }

fn floor_cell(floor: Floor, point: Point) -> Size? {
  if not floor.plan.room.has(point) { return none }
  found = floor.plan.room.cell_at(point)
  if floor.has_cell(found) { found } else { none }
}

fn describe(floor: Floor, at: Size) -> Text {
  point = floor.plan.room.point_of(at)
  slope = F64(floor.runoff.falls[at]?.grade else 0) / 10_000.0
  ending = match floor.runoff.fates[at] {
    :outlet(id) => "runs to {floor.plan.find(id)?.name else "a drain"}"
    :puddle(_) => "ends in a puddle"
  }

  "{metres(point.x)} east, {metres(point.y)} south · {height_text(floor.surface.heights[at])} · "
    + "falls {slope.to_fixed(1)}% · {ending}"
}
