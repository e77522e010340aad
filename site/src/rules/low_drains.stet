// Raises the drains that the findings say are too low. A door or a pool edge is never raised, since
// those heights aren't to be changed to make the floor work.
import ./findings { Finding }
import ./fixture { Fixture, Level, highest_level }
import ./plan { Plan, Slope }
import ./units { microns_per_mm }

// `findings` are the plan's own. They're all read against the heights as they were.
pub fn with_drains_raised(plan: Plan, findings: [Finding]) -> Plan {
  // Nothing moves or is lowered, and nothing is added or taken away.
  claim (result.name, result.room, result.slopes, result.job, result.survey)
    == (plan.name, plan.room, plan.slopes, plan.job, plan.survey)
  claim result.fixtures.size == plan.fixtures.size
  claim every i, was in plan.fixtures {
    now = result.fixtures[i]
    now == Fixture { ..was, level: now.level } and now.level >= was.level
  }

  // No door or pool edge is ever changed, whatever the findings say.
  claim every i, was in plan.fixtures {
    was.kind is :round_drain | :channel or result.fixtures[i] == was
  }

  claim every i, was in plan.fixtures {
    if was.kind is :round_drain | :channel {
      is_just_enough(findings, plan.slopes.most, was, result.fixtures[i].level)
    }
  }

  var next = copy plan
  for index, fixture in plan.fixtures {
    if fixture.kind.is_drain {
      next.set_level(index, level_for(fixture, findings, plan.slopes.most))
    }
  }

  next
}

// A cut may be far below the drain that's named for it, and so ask for more than can be fixed.
fn level_for(drain: Fixture, findings: [Finding], limit: Slope) -> Level {
  claim result >= drain.level and is_just_enough(findings, limit, drain, result)

  var level: Level = drain.level
  for finding in findings {
    asked = level_asked(finding, drain, limit) else continue
    level = max(level, min(asked, highest_level))
  }

  level
}

fn level_asked(finding: Finding, drain: Fixture, limit: Slope) -> Int? {
  match finding {
    :steep(steep) if steep.low.id == drain.id => steep.high.level - steep.allowed_drop(limit)
    :thin(thin) if thin.holder?.id == drain.id =>
      drain.level + thin.deepest.ceil_div(microns_per_mm)
    else => none
  }
}

// No finding asks for more, unless that's over +400. If it has risen, one of them asks for all of
// it.
spec fn is_just_enough(findings: [Finding], limit: Int, drain: Fixture, level: Int) -> Bool {
  (level == 400 or every it in findings { not is_too_low(it, limit, drain, level) })
    and (level == drain.level or any it in findings { is_too_low(it, limit, drain, level - 1) })
}

// The finding names this drain, which at `level` would still be over the limit, or short of its
// cut.
spec fn is_too_low(finding: Finding, limit: Int, drain: Fixture, level: Int) -> Bool {
  match finding {
    :steep(steep) =>
      steep.low.id == drain.id and (steep.high.level - level) * 1000 > limit * steep.run
    :thin(thin) => thin.holder?.id == drain.id and (level - drain.level) * 1000 < thin.deepest
    :puddle(_) | :step(_) => false
  }
}
