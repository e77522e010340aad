import ../testing/builders { at, plan_of, rect, thing }
import ./fixture { Fixture }
import ./grid { Point }

// The reach at each cell of a 4 m by 3 m room, from one seed at height 0 and a slope of 1%.
fn spread_from(seed: Point, fixtures: [Fixture]) -> (Mesh, List<Reach?>) {
  plan = plan_of(40, 30, fixtures)
  mesh = Mesh(plan.room, plan.fixtures)
  var seeds = List<Int?>.filled(mesh.size(), none)
  seeds[mesh.room.cell_at(seed)] = 0
  reaches = spread(mesh, seeds, 10, List.filled(mesh.size(), Ground {}))
  (mesh, reaches)
}

test "in an open room, every run is within 1.4% of the straight distance" {
  (mesh, reaches) = spread_from(at(7, 9), [])
  for cell, found in reaches {
    reach = found else panic("a cell wasn't reached")
    point = mesh.room.point_of(cell)
    straight = F64(point.x - 7).hypot(F64(point.y - 9)) * 100.0
    expect straight * 0.997 <= F64(reach.run) <= straight * 1.014
    expect reach.height == reach.run * 10
  }
}

test "a run winds round walls" {
  walls = [thing(:block, rect(10, 0, 1, 25)), thing(:block, rect(11, 24, 9, 1))]
  (mesh, reaches) = spread_from(at(10, 0), walls)

  // It goes 2.5 m south, 1 m east and then 2.5 m north again.
  expect reaches[mesh.room.cell_at(at(20, 0))]?.run == 6000
}

test "nothing reaches a part that's walled off" {
  (mesh, reaches) = spread_from(at(5, 5), [thing(:block, rect(10, 0, 1, 30))])
  expect reaches[mesh.room.cell_at(at(11, 5))] is none
}

test "a climb doesn't end below a hump that it has passed over" {
  mesh = Mesh(plan_of(40, 30, []).room, [])
  var seeds = List<Int?>.filled(mesh.size(), none)
  seeds[0] = 0

  // The hump is 1 m along, and stands 3 mm above the floor in front of it.
  floors =
    List.filled_by(mesh.size(), cell => if mesh.room.point_of(cell).x == 10 { 12_000 } else { 0 })
  reaches = spread(mesh, seeds, 10, floors.map(it => Ground { floor: it, hump: it }))
  expect [9, 10, 11].map(cell => reaches[cell]?.height) == [9000, 12_000, 12_000]
}
