import ../testing/builders { at, plan_of, rect, thing }
import ../testing/generators { Piece, generated_plan }
import ../testing/rooms { touching }
import ./plan { Slopes }

fn mesh_of(fixtures: [Fixture]) -> Mesh {
  plan = plan_of(20, 10, fixtures)
  Mesh(plan.room, plan.fixtures)
}

fn are_linked(mesh: Mesh, from: Point, to: Point) -> Bool {
  (a, b) = (mesh.room.cell_at(from), mesh.room.cell_at(to))
  mesh.links.any(link => (link.a, link.b) == (max(a, b), min(a, b)))
}

test "the cells add up to the room, less its pools and blocks" {
  mesh = mesh_of([thing(:pool, rect(0, 0, 4, 3)), thing(:block, rect(10, 4, 2, 2))])
  expect mesh.quarters.sum(it => Int(it)) == 4 * (200 - 12 - 4)
  expect mesh.quarters[mesh.room.cell_at(at(0, 0))] == 0
  expect mesh.quarters[mesh.room.cell_at(at(4, 3))] == 3
}

test "a round pool takes up about the area of its circle" {
  mesh = mesh_of([thing(:round_pool, rect(5, 0, 10, 10))])
  expect mesh.quarters.sum(it => Int(it)) == 4 * (200 - 80)
}

test "links run along a thin wall, but never through it or across its corner" {
  mesh = mesh_of([thing(:block, rect(10, 0, 1, 6))])
  expect are_linked(mesh, at(10, 2), at(10, 3)) and are_linked(mesh, at(10, 6), at(11, 6))
  expect not are_linked(mesh, at(10, 2), at(11, 2)) and not are_linked(mesh, at(9, 2), at(12, 3))
  expect not are_linked(mesh, at(10, 0), at(11, 0)) and not are_linked(mesh, at(10, 5), at(11, 6))
}

// The proofs take this as given.
test "the floor is pinched where a block touches a round pool at one point, and nowhere else" {
  plan = touching()
  mesh = Mesh(plan.room, plan.fixtures)
  expect plan.room.rect().points().filter(it => mesh.is_pinched(plan.room.cell_at(it)))
    == [at(17, 20)]
}

// The proofs are about links, so they'd say nothing of a pair of neighbours that had none.
test "each square of floor has its corners linked, and every link is over floor" (
  pieces: List<Piece>,
) {
  plan = generated_plan(pieces, Slopes { least: 10, most: 25 })
  mesh = Mesh(plan.room, plan.fixtures)
  pairs = Set.of(mesh.links.map(it => (it.b, it.a)))
  for square in rect(0, 0, plan.room.width - 1, plan.room.depth - 1).points() {
    if plan.fixtures.any(it => it.covers(square)) { continue }
    corners = rect(square.x, square.y, 1, 1).points().map(it => plan.room.cell_at(it))
    expect corners.all(a => corners.all(b => a >= b or pairs.has((a, b))))
  }

  for link in mesh.links {
    (a, b) = (plan.room.point_of(link.a), plan.room.point_of(link.b))
    expect F64(link.length).is_near(100.0 * F64(a.x - b.x).hypot(F64(a.y - b.y)), 0.5)
    if a.x == b.x or a.y == b.y { continue }
    for tenth in [1, 4, 6, 9] {
      under = at((a.x * tenth + b.x * (10 - tenth)) / 10, (a.y * tenth + b.y * (10 - tenth)) / 10)
      expect not plan.fixtures.any(it => it.covers(under))
    }
  }
}

// The proofs take these cells as given.
test "the cells that a link passes over lie along it, with no gap between them" {
  mesh = mesh_of([])
  for link in mesh.links.filter(it => it.length >= 200) {
    way = [link.a, link.a + link.offset, link.b - link.offset, link.b].map(
      it => mesh.room.point_of(it)
    )
    (east, south) = (way[3].x - way[0].x, way[3].y - way[0].y)
    for i in 1..4 {
      expect max((way[i].x - way[i - 1].x).abs(), (way[i].y - way[i - 1].y).abs()) == 1
      aside = (way[i].x - way[0].x) * south - (way[i].y - way[0].y) * east
      expect 200 * aside.abs() <= link.length
    }
  }
}

test "a cell's links are all found, even in the narrowest room" {
  plan = plan_of(10, 12, [thing(:block, rect(4, 4, 2, 3))])
  mesh = Mesh(plan.room, plan.fixtures)
  for cell in 0..mesh.size() {
    expect mesh.links_at(cell) == mesh.links.filter(it => it.a == cell or it.b == cell)
  }
}
