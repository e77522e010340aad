// The cell that the pointer or the arrow keys are on, and what can be said about it.
import ./drawing/outline { Spot }
import ./editor
import ./rules/bed { bed_at, cut_at }
import ./rules/floor { Floor }
import ./rules/grid { Point, longest_side }
import ./rules/units { to_mm }
import ./words { cut_text, height_text, metres }

var place: Point? = none

// It's none unless the pointer is over floor. The room may have changed since the pointer moved.
pub live cell: Size? = if @place is some(point) and not editor.is_on_trial {
  floor_cell(editor.floor, point)
} else {
  none
}

pub live readout: Text? = @cell.map(it => describe(editor.floor, it))

pub fn move_to(spot: Spot?) { @place = spot.map(it => it.nearest_point()) }

// Goes `steps` places that way, or on to the far side of a pool or a block, or else as far as
// there's floor. With nowhere to start from, it goes to the floor that's nearest the middle.
pub fn walk(way: Point, steps: Int) {
  (floor, room) = (editor.floor, editor.plan.room)
  if @cell is none {
    @place = room.rect()
      .points()
      .filter(it => floor_cell(floor, it) is not none)
      .min_by(it => (2 * it.x - room.width).pow(2) + (2 * it.y - room.depth).pow(2))
  } else if @place is some(from) {
    ahead = List.filled_by(longest_side, i => Point {
      x: from.x + (i + 1) * way.x,
      y: from.y + (i + 1) * way.y,
    })

    @place = ahead[steps - 1..].first_where(it => floor_cell(floor, it) is not none)
      else ahead.last_where(it => floor_cell(floor, it) is not none)
      else from
  }
}

fn floor_cell(floor: Floor, point: Point) -> Size? {
  if not floor.plan.room.has(point) { return none }
  found = floor.plan.room.cell_at(point)
  if floor.has_cell(found) { found } else { none }
}

fn describe(floor: Floor, at: Size) -> Text {
  point = floor.plan.room.point_of(at)
  slope = F64(floor.runoff.falls[at]?.grade else 0) / 10_000.0
  ending = match floor.runoff.fates[at] {
    :outlet(id) => "runs to {floor.plan.find(id)?.name else "a drain"}"
    :puddle(_) => "ends in a puddle"
  }

  cut = cut_at(floor, at)
  depth = bed_at(floor, at)
  bed = if cut > 0 { "cut {cut_text(cut)}" } else { "bed {to_mm(depth)} mm" }
  "{metres(point.x)} east, {metres(point.y)} south · {height_text(floor.surface.heights[at])} · "
    + "falls {slope.to_fixed(1)}% · {ending} · slab {height_text(floor.slab[at])} · {bed}"
}
