// Raises the drains that the findings say are too low. A door or a pool edge is never raised, since
// those heights aren't to be changed to make the floor work.
import ./anchor { microns_per_mm }
import ./findings { Finding }
import ./fixture { Fixture, Level, highest_level }
import ./plan { Plan, Slope }

// `findings` are the plan's own. They're all read against the heights as they were.
pub fn raised(plan: Plan, findings: [Finding]) -> Plan {
  var next = copy plan
  for index, fixture in plan.fixtures {
    if fixture.kind.is_drain {
      next.set_level(index, level_for(fixture, findings, plan.slopes.most))
    }
  }

  next
}

// A cut may be far below the drain that's named for it, and so ask for more than can be fixed.
fn level_for(drain: Fixture, findings: [Finding], limit: Slope) -> Level {
  var level: Level = drain.level
  for finding in findings {
    asked = level_asked(finding, drain, limit) else continue
    level = max(level, min(asked, highest_level))
  }

  level
}

fn level_asked(finding: Finding, drain: Fixture, limit: Slope) -> Int? {
  match finding {
    :steep(steep) if steep.low.id == drain.id => steep.high.level - steep.allowed_drop(limit)
    :thin(thin) if thin.holder?.id == drain.id =>
      drain.level + thin.deepest.ceil_div(microns_per_mm)
    else => none
  }
}
