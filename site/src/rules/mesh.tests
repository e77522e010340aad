import ./samples { at, plan_of, rect, thing }

fn mesh_of(fixtures: [Fixture]) -> Mesh {
  plan = plan_of(20, 10, fixtures)
  Mesh(plan.room, plan.fixtures)
}

fn are_linked(mesh: Mesh, from: Point, to: Point) -> Bool {
  (a, b) = (mesh.room.cell_at(from), mesh.room.cell_at(to))
  mesh.links.any(link => (link.a, link.b) == (max(a, b), min(a, b)))
}

test "the cells add up to the room, less its pools and blocks" {
  mesh = mesh_of([thing(:pool, rect(0, 0, 4, 3)), thing(:block, rect(10, 4, 2, 2))])
  expect mesh.quarters.sum(it => Int(it)) == 4 * (200 - 12 - 4)
  expect mesh.quarters[mesh.room.cell_at(at(0, 0))] == 0
  expect mesh.quarters[mesh.room.cell_at(at(4, 3))] == 3
}

test "a round pool takes up about the area of its circle" {
  mesh = mesh_of([thing(:round_pool, rect(5, 0, 10, 10))])
  expect mesh.quarters.sum(it => Int(it)) == 4 * (200 - 80)
}

test "links run along a thin wall, but never through it or across its corner" {
  mesh = mesh_of([thing(:block, rect(10, 0, 1, 6))])
  expect are_linked(mesh, at(10, 2), at(10, 3)) and are_linked(mesh, at(10, 6), at(11, 6))
  expect not are_linked(mesh, at(10, 2), at(11, 2)) and not are_linked(mesh, at(9, 2), at(12, 3))
  expect not are_linked(mesh, at(10, 0), at(11, 0)) and not are_linked(mesh, at(10, 5), at(11, 6))
}
