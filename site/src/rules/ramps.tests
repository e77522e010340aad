import ../testing/answers { heights_along }
import ../testing/builders { at, drain, plan_of, rect, thing }
import ../testing/generators { crowded_plan }
import ../testing/rooms { corridor }
import ./findings { findings_of }
import ./floor { Floor }
import ./runoff { grade_of }

// The slopes that the findings give, in millimetres for each metre.
fn forced_slopes(floor: Floor) -> List<Int> {
  findings_of(floor)
    .filter_map(it => if it is :steep(steep) { some(steep.slope()) } else { none })
    .sorted()
}

// The steepest slope that's built anywhere, in the same units and rounded up.
fn built_slope(floor: Floor) -> Int {
  (floor.surface.mesh.links.map(it => grade_of(floor.surface.heights, it)).max() else 0).ceil_div(
    1000
  )
}

test "there's no cliff where one conflict gives way to another" {
  floor = Floor(plan_of(15, 34, [
    drain(13, 16, 41), drain(14, 13, 63), thing(:pool, rect(6, 20, 5, 2), 79),
  ]))
  expect forced_slopes(floor) == [70, 85] and built_slope(floor) == 85
  expect floor.height_at(at(14, 13)) - floor.height_at(at(14, 14)) <= 7000
}

test "each side of a high pool has a ramp of its own" {
  plan = corridor([thing(:pool, rect(10, 0, 10, 20), 130), thing(:channel, rect(40, 0, 0, 20), 70)])
  expect heights_along(plan, [5, 9, 21, 30]) == [85_000, 121_000, 127_000, 100_000]
  expect forced_slopes(Floor(plan)) == [30, 90]
}

test "a door that's too high has a ramp, even though the floor needn't meet it" {
  plan = corridor([thing(:door, rect(40, 0, 0, 20), 160)])
  expect heights_along(plan, [10, 20, 40]) == [70_000, 100_000, 160_000]
}

test "two fixed heights that are side by side are blamed for their own step" {
  floor = Floor(corridor([thing(:channel, rect(1, 0, 0, 20), 50)]))
  expect forced_slopes(floor) == [100] and built_slope(floor) == 100
}

test "a ramp ends at a channel, and the floor behind falls to it and is marked too" {
  plan = corridor([thing(:channel, rect(10, 0, 0, 20), 120)])
  expect heights_along(plan, [5, 9, 11, 20]) == [80_000, 112_000, 121_000, 130_000]

  // From 10 cm in front of the channel to 10 cm behind, it rises 9 mm.
  floor = Floor(plan)
  expect floor.steep[plan.room.cell_at(at(11, 10))]?.drop == 80
  expect floor.steep[plan.room.cell_at(at(13, 10))] is none and forced_slopes(floor) == [80]
}

test "a ramp isn't bent by a lower drain that's behind the channel where it ends" {
  plan = corridor([
    thing(:channel, rect(30, 0, 0, 20), 70), thing(:door, rect(40, 0, 0, 20), 120),
    drain(28, 10, 30),
  ])
  expect heights_along(plan, [31, 35, 39]) == [75_000, 95_000, 115_000]
}

test "it's carried over the channel if a run across would be steeper than anything forces" {
  plan = plan_of(33, 48, [
    thing(:channel, rect(0, 6, 10, 0), 43), thing(:pool, rect(15, 11, 18, 12), 77), drain(3, 4, 37),
  ])
  floor = Floor(plan)
  expect built_slope(floor) == forced_slopes(floor).last()
}

// A floor can't be gentler than its steepest conflict, so this is the best that could be built.
test "the steepest ground is just as steep as the worst finding says" (seed: u32) {
  floor = Floor(crowded_plan(seed))
  match forced_slopes(floor).last() {
    some(worst) => expect built_slope(floor) == worst
    none => expect built_slope(floor) <= floor.plan.slopes.most
  }
}
