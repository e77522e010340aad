// Finds what would be left of a step or a puddle that blames the slab, if the slab were cut
// instead.
import ./findings { Finding, findings_of }
import ./floor { Floor }

// For each of the floor's findings, the one that would take its place with the switch on. It's none
// unless the slab is to blame.
pub fn left_by_cutting(floor: Floor, findings: [Finding]) -> List<Finding?> {
  // A second floor is slow to lay, so that's only done if it's needed.
  if not findings.any(blames_slab) { return List.filled(findings.size, none) }

  var plan = copy floor.plan
  plan.job.is_slab_cut = true
  left = findings_of(Floor.on_mesh(plan, floor.surface.mesh))
  findings.map(finding => left.first_where(it => blames_slab(finding) and are_alike(finding, it)))
}

fn blames_slab(finding: Finding) -> Bool {
  match finding {
    :step(step) => step.holdup is some(:slab(_))
    :puddle(puddle) => puddle.hold?.holdup is some(:slab(_))
    :steep(_) | :thin(_) => false
  }
}

// They're steps at the same door, or puddles by the same fixture.
fn are_alike(a: Finding, b: Finding) -> Bool {
  match (a, b) {
    (:step(one), :step(other)) => one.door.id == other.door.id
    (:puddle(one), :puddle(other)) => one.hold?.holder.id == other.hold?.holder.id
    else => false
  }
}
