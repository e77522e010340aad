// What the rules make of a plan.
import ../rules/findings { Finding, findings_of }
import ../rules/floor { Floor }
import ../rules/plan { Plan }
import ../rules/surface { Surface }
import ./builders { at }

pub fn surface_of(plan: Plan) -> Surface { Floor(plan).surface }

pub fn findings_in(plan: Plan) -> List<Finding> { findings_of(Floor(plan)) }

// The heights in micrometres, 1 m from the north wall, at each of these steps from the west wall.
pub fn heights_along(plan: Plan, steps: [Int]) -> List<Int> {
  floor = Floor(plan)
  steps.map(x => floor.height_at(at(x, 10)))
}
