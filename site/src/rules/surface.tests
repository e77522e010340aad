import ../testing/answers { heights_along, surface_of }
import ../testing/builders { drain, plan_of, rect, thing }
import ../testing/generators { Piece, generated_plan }
import ../testing/models { distances_from }
import ../testing/rooms { corridor, corridor_to_pool, exit_corridor, screened_pool }
import ./fixture { Fixture }

test "the floor climbs from a drain at the least slope" {
  expect heights_along(corridor([]), [0, 5, 40]) == [40_000, 45_000, 80_000]
}

test "it steepens to the limit to meet a high pool edge" {
  expect heights_along(corridor_to_pool(85), [10, 20, 24, 30]) == [50_000, 60_000, 70_000, 85_000]
}

test "it dips at the limit to meet a low pool edge" {
  expect heights_along(corridor_to_pool(35), [10, 20, 24, 30]) == [50_000, 60_000, 50_000, 35_000]
}

test "an edge that's too high for the limit gets an even ramp" {
  expect heights_along(corridor_to_pool(160), [0, 10, 15, 30]) == [40_000, 80_000, 100_000, 160_000]
}

// The heights in micrometres down the line that's 4 m from the west wall, from one step to another.
fn heights_at_4_m(plan: Plan, from: Int, to: Int) -> List<Int> {
  surface = surface_of(plan)
  rect(40, from, 0, to - from).points().map(it => surface.heights[plan.room.cell_at(it)])
}

test "a pool's edge fixes no height under a block, and all of its own where it's open" {
  expect heights_at_4_m(screened_pool(200, 30), 0, 30) == List.filled(31, 80_000)
  expect heights_at_4_m(screened_pool(100, 20), 19, 30) == [97_500] + List.filled(11, 100_000)
}

test "nor does a round pool's, where it just reaches the block's face" {
  plan = corridor([thing(:round_pool, rect(20, 0, 20, 20), 200), thing(:block, rect(20, 0, 2, 20))])
  expect heights_along(plan, [10, 20]) == [50_000, 60_000]
}

test "it rises to a high door, but only dips to a low one that has to be flush" {
  expect heights_along(exit_corridor(40, exit: 95), [30, 40]) == [70_000, 95_000]
  expect heights_along(exit_corridor(40, exit: 60), [30, 40]) == [70_000, 80_000]
  flush = Fixture { ..thing(:door, rect(40, 0, 0, 20), 60), is_flush: true }
  expect heights_along(corridor([flush]), [30, 38, 40]) == [70_000, 65_000, 60_000]
}

test "two drains meet in a ridge that's nearer to the higher one" {
  plan = corridor([thing(:channel, rect(40, 0, 0, 20), 50)])
  expect heights_along(plan, [24, 25, 26, 40]) == [64_000, 65_000, 64_000, 50_000]
}

test "with no drain, the floor is level" {
  expect heights_along(plan_of(40, 20, []), [0, 40]) == [30_000, 30_000]
}

test "the floor behind a high edge is raised, so that it isn't dammed" {
  // A pool leaves a gap of 10 cm by the north wall, where the floor can't be under 97.5 mm.
  plan = plan_of(80, 20, [drain(0, 0), thing(:pool, rect(30, 1, 10, 19), 100)])
  expect 135_000 < heights_along(plan, [80])[0] < 150_000
}

test "with only drains at one level, each height is the fall to the nearest" (
  pieces: List<Piece>,
  slopes: Slopes,
) {
  set_time_limit(120s)
  kept =
    pieces.filter(it => it.kind.is_drain or it.kind == :block).map(it => Piece { ..it, rise: 10 })
  surface = surface_of(generated_plan(kept, slopes))
  outlets = List
    .filled_by(surface.mesh.size(), cell => Size(cell))
    .filter(it => surface.causes.anchors[it] is not none)
  for cell, distance in distances_from(surface.mesh, outlets) {
    expect surface.heights[cell] == (distance.map(mm => 40_000 + mm * slopes.least) else 30_000)
  }
}
