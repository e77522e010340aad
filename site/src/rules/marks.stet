// Chooses the heights to mark on the walls, and on the faces of blocks.
import ./bed { bed_at }
import ./floor { Floor }
import ./grid { Compass, Point, Rect, steps_per_metre }
import ./units { microns_per_mm }

// A line snapped from each mark to the next is never further than this from the floor, in microns.
pub const tolerance = 1000

// `from_end` counts steps from the wall's own west or north end, and the rest are in micrometres.
pub data Mark { from_end: Int, height: Int, bed: Int }

// A stretch is a part of a wall that has floor against it all the way, as the marks along it.
// `slab` has the height that the bed stands on, after any cut, at every step along the wall.
pub data Wall {
  name: Text,
  line: Rect,
  stretches: List<List<Mark>>,
  slab: List<Int>,
  is_on_block: Bool = false,
}

pub fn Wall.length(self) -> Int { @line.width() + @line.depth() }

pub fn Wall.runs_east(self) -> Bool { @line.depth() == 0 }

// How far the mark is from the room's west wall, or on a wall that runs south, from its north wall.
pub fn Wall.distance_to(self, mark: Mark) -> Int {
  mark.from_end + if @runs_east() { @line.left } else { @line.top }
}

// Leaves out a wall or a face that no floor touches.
pub fn walls_of(floor: Floor) -> List<Wall> {
  room = floor.plan.room.rect()
  var walls = Compass.all.map(
    side => mark_wall(floor, "{side.title} wall", room.side(side), side is :south | :east)
  )
  for block in floor.plan.fixtures.filter(it => it.kind == :block) {
    for side in Compass.all {
      name = "{block.name}, {side.name} face"
      face = mark_wall(floor, name, block.rect.side(side), side is :north | :west)
      walls.push(Wall { ..face, is_on_block: true })
    }
  }

  walls.filter(wall => not wall.stretches.is_empty())
}

// `looks_back` says that the floor is to the north or the west of the line.
fn mark_wall(floor: Floor, name: Str, line: Rect, looks_back: Bool) -> Wall {
  points = line.points()
  heights = points.map(point => floor.height_at(point))
  beds = points.map(it => bed_at(floor, floor.plan.room.cell_at(it)))
  back = if looks_back { 1 } else { 0 }
  (east, south) = if line.depth() == 0 { (0, -back) } else { (-back, 0) }

  var stretches = List<List<Mark>>(), start = 0
  for along, point in points {
    goes_on =
      along + 1 < points.size and floor.surface.mesh.has_square(point.x + east, point.y + south)
    if goes_on { continue }
    if along > start {
      stops = choose_stops(heights, start, along, it => is_wanted(floor, points, it))
      stretches.push(stops.map(it => Mark { from_end: it, height: heights[it], bed: beds[it] }))
    }

    start = along + 1
  }

  tile = floor.plan.job.tile_mm * microns_per_mm
  Wall {
    name,
    line,
    stretches,
    slab: List.filled_by(points.size, i => heights[i] - tile - beds[i]),
  }
}

// Every whole metre gets a mark, and so does each side of a door.
fn is_wanted(floor: Floor, points: [Point], along: Int) -> Bool {
  along % steps_per_metre == 0
    or floor.plan.fixtures.any(
      it => it.kind == :door
        and points.has(it.rect.corner())
        and points.has(it.rect.far_corner())
        and (points[along] == it.rect.corner() or points[along] == it.rect.far_corner())
    )
}

// Goes from `start` to `end`, stopping wherever it's wanted and wherever a straight line would
// stray.
fn choose_stops(heights: [Int], start: Int, end: Int, wants: pure fn(Int) -> Bool) -> List<Int> {
  require 0 <= start < end < heights.size
  claim result.size >= 2 and result[0] == start and result[result.size - 1] == end
  claim every i in 1..result.size { is_straight(heights, result[i - 1], result[i]) }

  var stops: List<Int> = [start], from = start
  for to in start + 1..end {
    invariant stops.size >= 1 and stops[0] == start and stops[stops.size - 1] == from

    // The line from the last stop is still good, so it's always safe to stop here.
    invariant is_straight(heights, from, to)

    if wants(to) or not is_straight(heights, from, to + 1) {
      stops.push(to)
      from = to
    }
  }

  stops.push(end)
  stops
}

// Whether a straight line between two places is within the tolerance of every height between them.
fn is_straight(heights: [Int], from: Int, to: Int) -> Bool {
  // At each place, the floor has risen by that place's share of the whole rise, to a millimetre.
  claim if result {
    every at in from..to {
      share = (heights[to] - heights[from]) * (at - from)
      ((heights[at] - heights[from]) * (to - from) - share).abs() <= 1000 * (to - from)
    }
  }

  0 <= from < to < heights.size and every at in from + 1..to {
    on_line = heights[from] * (to - at) + heights[to] * (at - from)
    (heights[at] * (to - from) - on_line).abs() <= tolerance * (to - from)
  }
}
