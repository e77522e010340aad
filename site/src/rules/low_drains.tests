import ../testing/answers { findings_in }
import ../testing/builders { at, drain, on_slab, plan_of, rect, thing, with_slab_cut }
import ../testing/generators { crowded_plan, roughened }
import ../testing/models { cells_fixed_by, distances_from }
import ../testing/rooms { corridor, exit_corridor, low_channels }
import ./findings { findings_of }
import ./floor { Floor }
import ./steep_ground { Steep }
import ./thin { Thin }

fn pressed(plan: Plan) -> Plan { with_drains_raised(plan, findings_in(plan)) }

fn levels_in(plan: Plan) -> List<Int> { plan.fixtures.map(it => Int(it.level)) }

fn channel(x: Int, level: Level) -> Fixture { thing(:channel, rect(x, 0, 0, 10), level) }

test "the low end of a steep slope rises to the least whole millimetre that's within the limit" {
  (width, level) = each((20, 50), (23, 43), (24, 40))
  after = pressed(exit_corridor(width))
  expect levels_in(after) == [level, 100] and findings_in(after) == []
}

test "each drain that holds the bed thin rises by its own deepest cut" {
  expect levels_in(pressed(low_channels())) == [47, 57]
  expect pressed(with_slab_cut(low_channels())) == with_slab_cut(low_channels())
}

test "a cut is rounded up, as its finding gives it" {
  // The slab is at +28.3 under the drain.
  plan = on_slab([(0, 970), (30, 975)], 0, plan_of(30, 10, [drain(10, 5)]))
  expect levels_in(pressed(plan)) == [41]
}

test "the largest rise is taken, whichever finding asks for it" {
  // The slope asks for 10 mm, and the bed for 47 or for 2.
  (reading, level) = each((950, 87), (995, 50))
  plan = on_slab([(0, reading)], 25, exit_corridor(20))
  expect findings_in(plan) is [:steep(_), :thin(_)] and levels_in(pressed(plan)) == [level, 100]
}

test "a press works from the heights as they were listed, though it raises the higher one too" {
  plan = plan_of(20, 10, [channel(0, 120), channel(10, 70), channel(20, 40)])
  expect levels_in(pressed(plan)) == [120, 95, 70]
}

test "no drain rises over the highest level that can be fixed" {
  plan = plan_of(20, 10, [channel(0, each(390, 400))])
  thin = Thin { area: 4, litres: 1, deepest: 50_000, place: at(9, 0), holder: plan.fixtures[0] }
  expect levels_in(with_drains_raised(plan, [:thin(thin)])) == [400]
}

test "a pool edge or a flush door isn't raised, for a slope or for a bed" {
  edge = each(
    thing(:pool, rect(10, 0, 10, 10), 40),
    thing(:round_pool, rect(10, 0, 10, 10), 40),
    Fixture { ..thing(:door, rect(20, 0, 0, 10), 40), is_flush: true },
  )

  steep = plan_of(20, 10, [channel(0, 120), edge])
  expect findings_in(steep).any(it => it is :steep(found) and found.low.id == 2)
  expect pressed(steep) == steep

  thin = on_slab([], 35, plan_of(20, 10, [channel(0, 50), edge]))
  expect findings_in(thin).any(it => it is :thin(found) and found.holder?.id == 2)
  expect pressed(thin) == thin
}

test "a drain is still raised where a pool is low too" {
  plan = on_slab([], 40, corridor([thing(:pool, rect(30, 0, 10, 20), 47)]))
  expect levels_in(pressed(plan)) == [52, 47]
}

// The level that a finding asks for this fixture. A slope's is found by trying each millimetre,
// over the shortest way that Dijkstra's method finds.
fn model_level(floor: Floor, finding: Finding, fixture: Fixture) -> Int {
  room = floor.plan.room
  var level: Int = fixture.level
  if finding is :steep(Steep { high, low, .. }) and low == fixture {
    starts = cells_fixed_by(floor.plan, high)
    distances = distances_from(floor.surface.mesh, starts)
    run = low.rect.points().filter_map(it => distances[room.cell_at(it)]).min() else panic("no way")
    while (high.level - level) * 1000 > floor.plan.slopes.most * run { level += 1 }
  }

  if finding is :thin(thin) and thin.holder == fixture {
    while (level - fixture.level) * 1000 < thin.deepest and level < 400 { level += 1 }
  }

  level
}

test "in crowded rooms, only the drains' heights change, and as a plain model says" (seed: u32) {
  set_time_limit(120s)
  for plan in [crowded_plan(seed), roughened(seed, crowded_plan(seed))] {
    floor = Floor(plan)
    findings = findings_of(floor)
    var wanted = copy plan
    for it in plan.drains() {
      level = findings.map(finding => model_level(floor, finding, it)).max() else continue
      wanted.put(Fixture { ..it, level })
    }

    expect with_drains_raised(plan, findings) == wanted
  }
}
