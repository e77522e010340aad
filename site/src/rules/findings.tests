import ../testing/answers { findings_in }
import ../testing/builders { at, drain, plan_of, rect, thing }
import ../testing/generators { Piece, crowded_plan, generated_plan, pinched_plan }
import ../testing/models { cells_fixed_by, is_by_pinch }
import ../testing/rooms { corridor, corridor_to_pool, exit_corridor, slight_step }
import ./plan { Plan, Slopes }

test "a floor that works has no findings, right up to the limits" {
  expect findings_in(corridor_to_pool(70)) == [] and findings_in(corridor_to_pool(115)) == []
  expect findings_in(exit_corridor(40, exit: 78)) == []
    and findings_in(exit_corridor(40, exit: 140)) == []
}

test "a steep area names the two heights and the distance between them" {
  [:steep(steep)] = findings_in(corridor_to_pool(116)) else panic("not one steep area")
  expect (steep.high.level, steep.low.level, steep.run) == (116, 40, 3000)
  expect (steep.from.x, steep.to.x) == (30, 0) and steep.area == 6 * 400
}

test "each pair of heights has its own steep area" {
  plan = plan_of(80, 20, [
    drain(10, 10), thing(:door, rect(0, 5, 0, 9), 70), drain(60, 10, 50),
    thing(:pool, rect(70, 0, 10, 20), 90),
  ])
  pairs = findings_in(plan).filter_map(it => if it is :steep(steep) {
    some((steep.high.id, steep.low.id, steep.run))
  } else {
    none
  })

  expect pairs.sorted() == [(2, 1, 1000), (4, 3, 1000)]
}

test "a puddle names what holds the floor down, and by how much" {
  [:puddle(Puddle { place, area, hold: some(hold) })] =
    findings_in(corridor_to_pool(35)) else panic("not one puddle")
  expect place.x == 30 and (hold.holder.name, hold.drain.name) == ("Pool", "Channel")
  expect (hold.needed, hold.height) == (70_000, 35_000)

  // It reaches from the pool to the ridge 1 m away, and half of the ridge's cells.
  expect area == 840
}

test "with no drain, the whole floor is one puddle" {
  [:puddle(puddle)] = findings_in(plan_of(40, 20, [])) else panic("not one puddle")
  expect puddle.area == 8 * 400 and puddle.hold is none
}

test "a low door has a step, which is measured where it's highest" {
  plan = plan_of(40, 20, [drain(0, 0), thing(:door, rect(20, 0, 10, 0), 55)])
  [:step(step)] = findings_in(plan) else panic("not one step")
  expect (step.place, step.rise, step.cause.id) == (at(30, 0), 15_000, 1)
}

test "a step is listed even if it would round to the 2 mm that's allowed" {
  [:step(step)] = findings_in(slight_step()) else panic("not one step")
  expect step.rise == 2400
}

test "each door that has a step is listed once, at its highest" (seed: u32) {
  floor = Floor(crowded_plan(seed))
  var wanted = List<(u32, Int)>()
  for door in floor.plan.fixtures.filter(it => it.kind == :door) {
    var rise = 0
    for cell, height in floor.surface.heights {
      if door.rect.has(floor.plan.room.point_of(cell)) {
        rise = max(rise, height - door.level * 1000)
      }
    }

    if rise > 2000 { wanted.push((door.id, rise)) }
  }

  listed = findings_of(floor)
    .filter_map(it => if it is :step(step) { some((step.door.id, step.rise)) } else { none })

  expect listed == wanted
}

test "a step may be caused by a high pool beside the door" {
  plan = corridor([thing(:door, rect(20, 0, 5, 0), 70), thing(:pool, rect(29, 0, 11, 20), 100)])
  [:step(step)] = findings_in(plan) else panic("not one step")
  expect (step.rise, step.cause.name) == (20_000, "Pool")
}

test "the findings account for every steep cell and every puddle" (
  pieces: List<Piece>,
  slopes: Slopes,
) {
  expect_all_accounted_for(Floor(generated_plan(pieces, slopes)))
}

test "they do so in crowded rooms too" (seed: u32) {
  for plan in [crowded_plan(seed), pinched_plan(seed)] { expect_all_accounted_for(Floor(plan)) }
}

fn is_fixed_by(floor: Floor, fixture: Fixture, point: Point) -> Bool {
  cells_fixed_by(floor.plan, fixture).has(floor.plan.room.cell_at(point))
}

fn expect_all_accounted_for(floor: Floor) {
  var steep = 0, wet = 0
  for cell, quarters in floor.surface.mesh.quarters {
    if floor.steep[cell] is not none { steep += quarters }
    if floor.runoff.fates[cell] is :puddle(_) { wet += quarters }
  }

  for finding in findings_of(floor) {
    match finding {
      :puddle(it) => {
        if it.hold is some(hold) {
          expect hold.drain.kind.is_drain and hold.needed > hold.height
          expect if is_fixed_by(floor, hold.holder, it.place) {
            hold.height == hold.holder.level * 1000
          } else if hold.is_at_edge {
            is_by_pinch(floor.surface.mesh, it.place)
          } else {
            5 * floor.plan.slopes.least > 4 * floor.plan.slopes.most
          }
        }

        wet -= it.area
      }
      :steep(it) => {
        expect (it.high.level - it.low.level) * 1000 > floor.plan.slopes.most * it.run
        expect is_fixed_by(floor, it.high, it.from) and is_fixed_by(floor, it.low, it.to)
        steep -= it.area
      }
      :step(it) => {
        expect it.cause.id != it.door.id
        expect if it.holdup is not none {
          it.cause.kind.is_drain
        } else {
          it.cause.level > it.door.level
        }
      }
      :thin(_) => panic("a slab at zero is never in the way")
    }
  }

  expect (steep, wet) == (0, 0)
}
