// Slow, plain ways to work out what the rules work out more cleverly. They're kept apart from the
// code that they check, so that one slip can't change both.
import ../rules/fixture { Fixture }
import ../rules/grid { Compass, Point }
import ../rules/mesh { Mesh }
import ../rules/plan { Plan }
import ./builders { at, rect }

// The cells of floor where the fixture has its height. A pool only has it at the ends of the sides
// that it shares with the floor, in squares that no block is on.
pub fn cells_fixed_by(plan: Plan, fixture: Fixture) -> List<Size> {
  if not fixture.is_pool() {
    return fixture.rect.points().map(it => plan.room.cell_at(it))
  }

  var cells = List<Size>()
  for square in fixture.rect.points() {
    if plan.fixtures.filter(it => it.covers(square)) != [fixture] { continue }
    for (side, way) in [
      (Compass.north, at(0, -1)),
      (Compass.east, at(1, 0)),
      (Compass.south, at(0, 1)),
      (Compass.west, at(-1, 0)),
    ] {
      next = square.plus(way)
      is_inside = plan.room.has(next) and plan.room.has(next.plus(at(1, 1)))
      if is_inside and not plan.fixtures.any(it => it.covers(next)) {
        cells += rect(square.x, square.y, 1, 1).side(side).points().map(it => plan.room.cell_at(it))
      }
    }
  }

  cells
}

// The distance over the floor from one cell to every other, by Dijkstra's method.
pub fn distances_from(mesh: Mesh, starts: [Size]) -> List<Int?> {
  var neighbours = List.filled(mesh.size(), List<(Size, Int)>())
  for link in mesh.links {
    neighbours[link.a].push((link.b, link.length))
    neighbours[link.b].push((link.a, link.length))
  }

  var distances = List<Int?>.filled(mesh.size(), none)
  var queue = Heap.of(starts.map(cell => (0, cell)), (a, b) => a < b)
  while queue.pop((a, b) => a < b) is some((distance, cell)) {
    if distances[cell] is not none { continue }
    distances[cell] = distance
    for (next, length) in neighbours[cell] {
      if distances[next] is none { queue.push((distance + length, next), (a, b) => a < b) }
    }
  }

  distances
}

// Whether the point has a link to one where the floor has no width.
pub fn is_by_pinch(mesh: Mesh, point: Point) -> Bool {
  mesh.links_at(mesh.room.cell_at(point)).any(it => mesh.is_pinched(it.a) or mesh.is_pinched(it.b))
}
