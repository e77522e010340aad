// What the rules make of a plan.
import ../rules/floor { Floor }
import ../rules/plan { Plan }
import ../rules/surface { Surface }

pub fn surface_of(plan: Plan) -> Surface { Floor(plan).surface }
