// Finds the ridges inside a catchment, where water parts to go round a pool or a block and then
// ends at the same drain. The ridges between catchments are just their borders.
import ../rules/floor { Floor }
import ./outline { Spot }

// How far two neighbours' directions have to spread, as the distance between unit vectors.
const least_parting = 0.8

pub fn inner_ridges(floor: Floor) -> Text {
  room = floor.plan.room
  row = room.width + 1
  headings = List.filled_by(room.cell_count(), cell => heading(floor, cell))
  to_east = List.filled_by(headings.size, cell => crest(floor, headings, cell, 1))
  to_south = List.filled_by(headings.size, cell => crest(floor, headings, cell, row))

  var path = ""
  for y in 0..room.depth {
    for x in 0..room.width {
      cell = y * row + x
      if to_east[cell] is none and to_east[cell + row] is none and to_south[cell] is none {
        continue
      }

      if not floor.surface.mesh.has_square(x, y) { continue }
      (left, top) = (F64(x), F64(y))
      sides = [
        to_east[cell].map(share => Spot { x: left + share, y: top }),
        to_east[cell + row].map(share => Spot { x: left + share, y: top + 1.0 }),
        to_south[cell].map(share => Spot { x: left, y: top + share }),
        to_south[cell + 1].map(share => Spot { x: left + 1.0, y: top + share }),
      ]

      if sides.filter_map(it => it) is [from, to] { path.add("M{from.text()}L{to.text()}") }
    }
  }

  path
}

// The direction in which water leaves a cell, as a unit vector.
pub fn heading(floor: Floor, cell: Size) -> Spot? {
  from = floor.plan.room.point_of(cell)
  to = floor.plan.room.point_of(try floor.runoff.next[cell])
  (east, south) = (F64(to.x - from.x), F64(to.y - from.y))
  length = (east * east + south * south).sqrt()
  Spot { x: east / length, y: south / length }
}

// If water parts between `cell` and the one `step` after it, gives how far along the crest is.
fn crest(floor: Floor, headings: [Spot?], cell: Size, step: Int) -> F64? {
  if cell < step or cell + 2 * step >= headings.size { return none }
  (here, there) = (try headings[cell], try headings[cell + step])
  parting = if step == 1 { there.x - here.x } else { there.y - here.y }
  if parting < least_parting or floor.runoff.fates[cell] != floor.runoff.fates[cell + step] {
    return none
  }

  // The creases round ground that's too steep would only clutter its hatching.
  if [cell, cell + step].any(it => floor.surface.conflict_at(it) is not none) { return none }

  // The crest is where the slopes on either side would meet.
  heights = floor.surface.heights
  before = F64(heights[cell] - heights[cell - step])
  across = F64(heights[cell + step] - heights[cell])
  after = F64(heights[cell + 2 * step] - heights[cell + step])
  if before <= after { return none }
  ((across - after) / (before - after)).clamp(0.0, 1.0)
}
