import ../testing/generators { crowded_plan }
import ../testing/models { cells_fixed_by, distances_from }
import ./findings { findings_of }
import ./floor { Floor }

test "a finding gives the shortest way over the floor between its two fixtures" (seed: u32) {
  set_time_limit(120s)
  plan = crowded_plan(seed)
  floor = Floor(plan)
  for finding in findings_of(floor) {
    :steep(steep) = finding else continue
    distances = distances_from(floor.surface.mesh, cells_fixed_by(plan, steep.high))
    expect cells_fixed_by(plan, steep.low).filter_map(cell => distances[cell]).min() == steep.run
  }
}
