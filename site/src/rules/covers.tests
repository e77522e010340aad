import ../testing/answers { heights_along, surface_of }
import ../testing/builders { on_slab, plan_of, with_slab_cut }
import ../testing/generators { close_slopes, crowded_plan, pinched_plan, roughened }
import ../testing/rooms { corridor, exit_corridor, on_ridge }
import ./plan { Plan }

test "the floor rises over a ridge in the slab, and the floor behind it clears that hump" {
  expect heights_along(on_ridge(exit_corridor()), [24, 25, 26, 30, 31, 60])
    == [64_000, 65_000, 67_000, 77_000, 77_000, 105_660]
}

test "it rises from a drain no faster than the limit" {
  plan = on_slab([], 40, corridor([], width: 60))
  expect heights_along(plan, [0, 4, 5, 60]) == [40_000, 50_000, 52_000, 106_000]
}

test "a slab that can't be covered raises the floor round it no more than one that just can" {
  // The floor can't be over 90 mm there, which is a slab at +78 with no bed.
  spikes =
    [78, 200].map(it => on_slab([(19, 1000), (20, 1000 - it), (21, 1000)], 0, exit_corridor()))
  expect surface_of(spikes[0]).heights == surface_of(spikes[1]).heights
}

test "a ramp stays as it is" {
  plan = on_slab([(0, 950)], 20, exit_corridor(20, is_flush: true))
  expect heights_along(plan, [0, 10, 19]) == [40_000, 70_000, 97_000]
}

test "floor that no drain reaches still gets its bed" {
  expect heights_along(on_ridge(plan_of(60, 20, [])), [0, 20, 30]) == [37_000, 52_000, 77_000]
}

fn expect_no_harm(plan: Plan, seed: u32) {
  (plain, raised) = (surface_of(plan), surface_of(roughened(seed, plan)))
  for cell, height in raised.heights {
    is_kept = plain.causes.anchors[cell]?.is_exact() == true or plain.conflict_at(cell) is not none
    expect height >= plain.heights[cell] and (not is_kept or height == plain.heights[cell])
  }

  for link in plain.mesh.links {
    [was, now] = [plain.heights, raised.heights].map(it => (it[link.a] - it[link.b]).abs())
      else panic("there are two")
    expect now <= max(was, plan.slopes.most * link.length)
  }
}

test "no slab lowers the floor, moves a fixed height or a ramp, or makes ground steep" (seed: u32) {
  set_time_limit(120s)
  for plan in [crowded_plan(seed), pinched_plan(seed), close_slopes(seed)] {
    expect_no_harm(plan, seed)
  }
}

test "nor does it where a ramp's own water would have to clear a hump" {
  // The last of these needs more than its ways to be capped.
  seed = u32(each(46, 79, 117, 2182, 29_156))
  expect_no_harm(crowded_plan(seed), seed)
}

test "if the slab is to be cut, it changes no height" (seed: u32) {
  plan = crowded_plan(seed)
  expect surface_of(with_slab_cut(roughened(seed, plan))).heights == surface_of(plan).heights
}
