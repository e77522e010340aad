import ../testing/builders { rect, thing }
import ../testing/generators { Piece, generated_plan }
import ../testing/rooms { corridor, corridor_to_pool }
import ./plan { Plan, Slopes }

// Each stretch of the named wall, as steps along it and whole millimetres.
fn marks_on(plan: Plan, name: Str) -> List<List<(Int, Int)>> {
  wall = walls_of(Floor(plan)).first_where(it => it.name == name) else return []
  wall.stretches.map(marks => marks.map(it => (it.from_end, it.height / 1000)))
}

test "an even slope is marked at each metre" {
  expect marks_on(corridor([]), "South wall") == [[(0, 40), (10, 50), (20, 60), (30, 70), (40, 80)]]
  expect marks_on(corridor([]), "East wall") == [[(0, 80), (10, 80), (20, 80)]]
}

test "a ridge gets a mark, and so do the sides of a door" {
  plan = corridor([thing(:channel, rect(40, 0, 0, 20), 50), thing(:door, rect(3, 0, 9, 0), 40)])
  expect marks_on(plan, "North wall")
    == [[(0, 40), (3, 43), (10, 50), (12, 52), (20, 60), (25, 65), (30, 60), (40, 50)]]
}

test "a wall isn't marked where a pool or a block is against it" {
  expect marks_on(corridor_to_pool(70), "North wall") == [[(0, 40), (10, 50), (20, 60), (30, 70)]]
  expect marks_on(corridor_to_pool(70), "East wall") == []
  stretches = marks_on(corridor([thing(:block, rect(12, 0, 6, 4))]), "North wall")
  expect stretches.map(it => (it[0].0, it[it.size - 1].0)) == [(0, 12), (18, 40)]
}

test "a block's faces are marked, but not the one against the wall" {
  plan = corridor([thing(:block, rect(12, 0, 6, 4))])
  expect marks_on(plan, "Block, south face") == [[(0, 52), (6, 58)]]
  expect marks_on(plan, "Block, west face") == [[(0, 52), (4, 52)]]
  expect marks_on(plan, "Block, north face") == []
}

test "a line between marks stays within a millimetre of the floor" (
  pieces: List<Piece>,
  slopes: Slopes,
) {
  floor = Floor(generated_plan(pieces, slopes))
  for wall in walls_of(floor) {
    points = wall.line.points()
    for marks in wall.stretches {
      for i in 1..marks.size {
        (from, to) = (marks[i - 1], marks[i])
        for along in from.from_end..=to.from_end {
          share = F64(along - from.from_end) / F64(to.from_end - from.from_end)
          snapped = F64(from.height) + share * F64(to.height - from.height)
          expect snapped.is_near(F64(floor.height_at(points[along])), 1000.001)
        }
      }
    }
  }
}
