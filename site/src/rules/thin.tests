import ../testing/builders { at, on_slab, rect, survey_of, thing, with_slab_cut }
import ../testing/generators { crowded_plan, pinched_plan, roughened }
import ../testing/models { cells_fixed_by, distances_from }
import ../testing/rooms { corridor, exit_corridor, on_ridge }
import ./plan { Plan }

fn patches_in(plan: Plan) -> List<Thin> { thin_patches(Floor(plan)) }

test "a ridge that's covered needs no cut, and one that isn't is cut just enough" {
  expect patches_in(on_ridge(exit_corridor())) == []
  expect patches_in(with_slab_cut(on_ridge(exit_corridor())))
    == [Thin { area: 320, litres: 3, deepest: 7000, place: at(30, 10), holder: none }]
}

test "a ramp is held down by its low end" {
  plan = on_slab([(0, 1000), (10, 930), (20, 1000)], 0, exit_corridor(20, is_flush: true))
  [thin] = patches_in(plan) else panic("not one patch")
  expect (thin.deepest, thin.place.x, thin.holder?.name) == (12_000, 10, "Channel")
}

test "each patch names the fixed height that's in its own way" {
  plan = on_slab([], 40, corridor([thing(:pool, rect(30, 0, 10, 20), 47)]))
  expect patches_in(plan).map(it => (it.area, it.deepest, it.holder?.id))
    == [(360, 12_000, 1), (120, 5000, 2)]
}

test "cells that touch at a corner are one patch, but a thin wall parts two" {
  var plan = with_slab_cut(corridor([]))
  plan.survey = survey_of(
    [9, 10, 11, 12],
    [9, 10, 11, 12],
    [[0, 0, 0, 0], [0, 99, 0, 0], [0, 0, 99, 0], [0, 0, 0, 0]],
  )
  expect patches_in(plan).map(it => it.area) == [8]

  walled = with_slab_cut(on_slab([], 100, corridor([thing(:block, rect(20, 0, 1, 20))])))
  expect patches_in(walled).map(it => it.area) == [1600, 1520]
}

test "the patches have all the slab that's in the way, and no more than that rounded up" (
  seed: u32,
) {
  set_time_limit(120s)
  rough = roughened(seed, crowded_plan(seed))
  for plan in [rough, with_slab_cut(rough), roughened(seed, pinched_plan(seed))] {
    floor = Floor(plan)
    var area = 0, litres = 0.0, deepest = 0
    for cell, quarters in floor.surface.mesh.quarters {
      gap = floor.surface.heights[cell] - plan.job.tile_mm * 1000 - floor.slab[cell]
      cut = plan.job.least_bed_mm * 1000 - gap
      if cut <= 0 or quarters == 0 { continue }
      (area, deepest) = (area + quarters, max(deepest, cut))
      litres += F64(quarters) * 0.0025 * F64(cut) / 1000.0
    }

    patches = thin_patches(floor)
    expect patches.sum(it => it.area) == area
    expect (patches.map(it => it.deepest).max() else 0) == deepest
    expect -0.000001 < F64(patches.sum(it => it.litres)) - litres <= F64(patches.size)
    expect patches.all(it => (it.holder is none) == plan.job.is_slab_cut)
  }
}

test "with no conflict, the floor at the deepest cut has climbed from its holder at the limit" (
  seed: u32,
) {
  set_time_limit(120s)
  floor = Floor(roughened(seed, crowded_plan(seed)))
  if floor.steep.any(it => it is not none) { return }
  room = floor.plan.room
  for thin in thin_patches(floor) {
    holder = thin.holder else panic("nothing holds it down")
    starts = cells_fixed_by(floor.plan, holder)
    run = distances_from(floor.surface.mesh, starts)[room.cell_at(thin.place)]
    expect run.map(it => holder.level * 1000 + floor.plan.slopes.most * it)
      == floor.height_at(thin.place)
    expect holder.kind != :door or holder.is_flush
  }
}
