import ../testing/builders { at, plan_of, rect, thing }
import ../testing/generators { close_slopes, crowded_plan }
import ./findings { findings_of }
import ./floor { Floor }
import ./grid { Point }

// Half of the 32 directions. The rest are their opposites.
fn directions() -> List<Point> {
  rect(0, 0, 6, 3)
    .points()
    .map(it => at(it.x - 3, it.y))
    .filter(it => (it.y > 0 or it.x > 0) and [2, 3].all(n => it.x % n != 0 or it.y % n != 0))
}

expect directions().size == 16

// A run along the grid needs floor on one side of it, and any other needs the box round it.
fn is_over_floor(floor: Floor, from: Point, to: Point) -> Bool {
  (mesh, left, top) = (floor.surface.mesh, min(from.x, to.x), from.y)
  if from.x == to.x {
    return mesh.has_square(left, top) or mesh.has_square(left - 1, top)
  }

  if from.y == to.y {
    return mesh.has_square(left, top) or mesh.has_square(left, top - 1)
  }

  every y in top..to.y {
    every x in left..max(from.x, to.x) { mesh.has_square(x, y) }
  }
}

// This goes by the room's own points, and not by the links that the floor was laid on.
fn expect_every_run_shown(floor: Floor) {
  (room, ways) = (floor.plan.room, directions())
  for from in room.rect().points() {
    for way in ways {
      to = from.plus(way)
      if not room.has(to) { continue }
      length = (100.0 * F64(way.x).hypot(F64(way.y))).round().to_int_clamped(0, 1000)
      gap = (floor.height_at(from) - floor.height_at(to)).abs()
      if gap <= floor.plan.slopes.most * length or not is_over_floor(floor, from, to) { continue }
      for end in [from, to] {
        expect floor.steep[room.cell_at(end)] is some(mark) and gap <= mark.slope() * length
      }
    }
  }
}

test "every straight run is within the limit or is marked, whatever it passes over" (seed: u32) {
  set_time_limit(120s)
  for plan in [crowded_plan(seed), close_slopes(seed)] { expect_every_run_shown(Floor(plan)) }
}

test "with just one fixed height, nothing is over the limit, even across a crest" {
  blocks = [thing(:block, rect(9, 1, 11, 1)), thing(:block, rect(16, 6, 4, 8))]
  floor = Floor(plan_of(24, 22, [thing(:round_pool, rect(5, 1, 11, 11), 55)] + blocks))
  expect (floor.height_at(at(20, 2)) - floor.height_at(at(21, 0))).abs() <= 5600
  expect_every_run_shown(floor)
  [:puddle(puddle)] = findings_of(floor) else panic("not one puddle")
  expect puddle.hold is none
}
