import ./findings { findings_of }
import ./fixture { Fixture }
import ./floor { Floor }
import ./plan { Plan }
import ./samples { crowded_plan, distances_from }

fn cells_of(plan: Plan, fixture: Fixture) -> List<Size> {
  fixture.rect.points().filter(it => fixture.holds(it)).map(it => plan.room.cell_at(it))
}

test "a finding gives the shortest way over the floor between its two fixtures" (seed: u32) {
  set_time_limit(120s)
  plan = crowded_plan(seed)
  floor = Floor(plan)
  for finding in findings_of(floor) {
    :steep(steep) = finding else continue
    distances = distances_from(floor.surface.mesh, cells_of(plan, steep.high))
    expect cells_of(plan, steep.low).filter_map(cell => distances[cell]).min() == steep.run
  }
}
