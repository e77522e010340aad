import ./findings { findings_of }
import ./floor { Floor }
import ./mesh { Mesh }
import ./plan { Plan }
import ./runoff { grade_of }
import ./samples { at, corridor, crowded_plan, drain, plan_of, rect, thing }

// The slopes that the findings give, in millimetres for each metre.
fn forced_slopes(floor: Floor) -> List<Int> {
  findings_of(floor)
    .filter_map(it => if it is :steep(steep) { some(steep.slope()) } else { none })
    .sorted()
}

// The steepest slope that's built anywhere, in the same units and rounded up.
fn built_slope(floor: Floor) -> Int {
  (floor.surface.mesh.links.map(it => grade_of(floor.surface.heights, it)).max() else 0).ceil_div(
    1000
  )
}

fn heights_along(plan: Plan, y: Int, steps: [Int]) -> List<Int> {
  floor = Floor(plan)
  steps.map(x => floor.height_at(at(x, y)))
}

test "there's no cliff where one conflict gives way to another" {
  floor = Floor(plan_of(15, 34, [
    drain(13, 16, 41), drain(14, 13, 63), thing(:pool, rect(6, 20, 5, 2), 79),
  ]))
  expect forced_slopes(floor) == [70, 85] and built_slope(floor) == 85
  expect floor.height_at(at(14, 13)) - floor.height_at(at(14, 14)) <= 7000
}

test "each side of a high pool has a ramp of its own" {
  plan = corridor([thing(:pool, rect(10, 0, 10, 20), 130), thing(:channel, rect(40, 0, 0, 20), 70)])
  expect heights_along(plan, 10, [5, 9, 21, 30]) == [85_000, 121_000, 127_000, 100_000]
  expect forced_slopes(Floor(plan)) == [30, 90]
}

test "a door that's too high has a ramp, even though the floor needn't meet it" {
  plan = corridor([thing(:door, rect(40, 0, 0, 20), 160)])
  expect heights_along(plan, 10, [10, 20, 40]) == [70_000, 100_000, 160_000]
}

test "two fixed heights that are side by side are blamed for their own step" {
  floor = Floor(corridor([thing(:channel, rect(1, 0, 0, 20), 50)]))
  expect forced_slopes(floor) == [100] and built_slope(floor) == 100
}

// No claim covers these. Each is spanned by shorter links, whose lengths add up to 8% more at most.
test "a link that's left out for a drain or a crest is hardly steeper than those that are kept" (
  seed: u32,
) {
  plan = crowded_plan(seed)
  floor = Floor(plan)
  steepest = built_slope(floor) * 1000
  for link in Mesh(plan.room, plan.fixtures).links {
    expect grade_of(floor.surface.heights, link) * 100 <= steepest * 108
  }
}

// A floor can't be gentler than its steepest conflict, so this is the best that could be built.
test "the steepest ground is just as steep as the worst finding says" (seed: u32) {
  floor = Floor(crowded_plan(seed))
  match forced_slopes(floor).last() {
    some(worst) => expect built_slope(floor) == worst
    none => expect built_slope(floor) <= floor.plan.slopes.most
  }
}
