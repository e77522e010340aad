// Finds where the two fixtures of a conflict come closest. A mark may have the long way round, if
// the short way is over ground that's marked with a steeper conflict.
import ./conflict { Conflict, is_forced }
import ./grid { Point, Rect, grid_mm }
import ./spread { Reach, are_within, extend_run }
import ./surface { Surface }

// A way over the floor, which starts at the cell `from`.
data Route { from: Size, run: Int }

// It's an A* search, which only looks for routes that are shorter than the one that's known. `high`
// and `low` are where the two fixtures lie.
pub fn closest(surface: Surface, known: Conflict, high: Rect, low: Rect) -> Conflict {
  proved require is_forced(surface.mesh, surface.causes.anchors, surface.slopes.most, known)
  claim is_forced(surface.mesh, surface.causes.anchors, surface.slopes.most, result)
  claim surface.causes.anchors[result.high] == surface.causes.anchors[known.high]
  claim surface.causes.anchors[result.low] == surface.causes.anchors[known.low]
    and result.run <= known.run

  room = surface.mesh.room
  var routes = Map<Size, Route>(), queue = Heap<(Int, Size)>()
  for point in high.points() {
    (cell, estimate) = (room.cell_at(point), least_run(point, low))
    if surface.causes.anchors[cell] == surface.causes.anchors[known.high] and estimate < known.run {
      routes[cell] = Route { from: cell, run: 0 }
      queue.push((estimate, cell), (a, b) => a < b)
    }
  }

  while queue.pop((a, b) => a < b) is some((_, cell)) {
    invariant every it, route in routes { is_shortcut(surface, known, it, route) }

    Route { from, run } = routes.get(cell) else panic("a cell is queued with its route")
    if surface.causes.anchors[cell] == surface.causes.anchors[known.low] {
      return Conflict { ..known, high: from, low: cell, run }
    }

    for link in surface.mesh.links_at(cell) {
      (next, further) = (link.far_end(cell), run + link.length)
      estimate = further + least_run(room.point_of(next), low)
      if estimate < known.run and further < (routes.get(next)?.run else known.run) {
        proof extend_run(surface.mesh, surface.slopes.most, link, cell, next, Reach {
          height: 0,
          source: from,
          run,
        })

        routes[next] = Route { from, run: further }
        queue.push((estimate, next), (a, b) => a < b)
      }
    }
  }

  known
}

// No route to the rectangle is shorter than this. A link's length is rounded, by up to 0.3%.
fn least_run(point: Point, rect: Rect) -> Int {
  claim result >= 0

  across = max(max(rect.left - point.x, point.x - rect.right), 0) * grid_mm
  down = max(max(rect.top - point.y, point.y - rect.bottom), 0) * grid_mm
  straight = 0.997 * F64(across).hypot(F64(down))
  max(max(across, down), straight.floor().to_int() else 0)
}

// The route really leads to the cell from the high fixture, and is shorter than the known one.
spec fn is_shortcut(surface: Surface, known: Conflict, cell: Size, route: Route) -> Bool {
  are_within(surface.mesh, surface.slopes.most, route.from, cell, route.run)
    and surface.causes.anchors.get(route.from) == surface.causes.anchors.get(known.high)
    and route.run < known.run
    and (route.run > 0 or route.from == cell)
}
