// Two fixed heights that no floor could meet without being too steep.
import ./anchor { Anchor }
import ./fixture { highest_level }
import ./mesh { Mesh }
import ./spread { are_within }
import ./units { microns_per_mm }

// The height at the cell `high` is `drop` millimetres above that at `low`, and they're only `run`
// millimetres apart, which is too close for the slope between them to be kept within the limit.
pub data Conflict { high: Size, low: Size, drop: Int, run: Int }
  where 0 < drop <= highest_level and run > 0

// The slope that the two heights force, in millimetres for each metre, rounded up.
pub fn Conflict.slope(self) -> Int {
  claim (result - 1) * @run < @drop * 1000 <= result * @run

  (@drop * microns_per_mm).ceil_div(@run)
}

// The steeper of the two, or the first if they're alike.
pub fn steeper(first: Conflict?, second: Conflict?) -> Conflict? {
  claim result == first or result == second
  claim slope_of(result) == max(slope_of(first), slope_of(second))

  if slope_of(first) >= slope_of(second) { first } else { second }
}

pub fn slope_of(conflict: Conflict?) -> Int { (conflict else return 0).slope() }

// No surface at all could meet both fixed heights and keep within the limit.
pub spec fn is_forced(mesh: Mesh, anchors: [Anchor?], limit: Int, conflict: Conflict) -> Bool {
  are_within(mesh, limit, conflict.high, conflict.low, conflict.run)
    and anchors.get(conflict.high) is some(some(high))
    and anchors.get(conflict.low) is some(some(low))
    and low.is_exact()
    and conflict.drop == high.level - low.level
    and high.height() - low.height() > limit * conflict.run
}
