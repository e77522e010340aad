// Marks the ground that's steeper than the limit, and names the heights that are to blame.
import ./blame { blame_is_fair, is_steep }
import ./conflict { Conflict, is_forced, steeper }
import ./mesh { Link }
import ./surface { Surface }

// For each cell, gives the conflict that makes it too steep, or none if it isn't.
pub fn mark_steep(surface: Surface) -> List<Conflict?> {
  claim are_marks_of(surface, result)

  causes = surface.causes
  var marks = List<Conflict?>.filled(surface.mesh.size(), none)
  for done, link in surface.mesh.links {
    // The prover can find these two itself, but only by a long search.
    invariant marks.size == surface.mesh.size()
    invariant every cell, mark in marks { is_deserved(surface, cell, mark) }
    invariant every it in surface.mesh.links[..done] { is_shown(surface, it, marks) }

    if not is_steep(surface.heights, link, surface.slopes.most) { continue }
    proof blame_is_fair(surface.mesh, causes, link)
    spec before = marks
    marks[link.a] = steeper(marks[link.a], causes.blame(link, link.a, link.b))
    marks[link.b] = steeper(marks[link.b], causes.blame(link, link.b, link.a))

    prove is_shown(surface, link, marks)
    prove every it in surface.mesh.links[..done] { is_shown(surface, it, marks) } by {
      stays_shown(surface, it, before, marks)
    }
  }

  marks
}

pub spec fn are_marks_of(surface: Surface, marks: [Conflict?]) -> Bool {
  marks.size == surface.mesh.size()
    and (every link in surface.mesh.links { is_shown(surface, link, marks) })
    and every cell, mark in marks { is_deserved(surface, cell, mark) }
}

// Both ends of a link that's too steep are marked, and it's no steeper than either mark says.
pub spec fn is_shown(surface: Surface, link: Link, marks: [Conflict?]) -> Bool {
  gap = (surface.heights[link.a] - surface.heights[link.b]).abs()
  if gap > surface.slopes.most * link.length {
    marks[link.a] is some(at_a)
      and marks[link.b] is some(at_b)
      and gap <= at_a.slope() * link.length
      and gap <= at_b.slope() * link.length
  }
}

// A marked cell really is too steep, and the two heights that it names leave no way round that.
pub spec fn is_deserved(surface: Surface, cell: Int, mark: Conflict?) -> Bool {
  if mark is some(conflict) {
    is_forced(surface.mesh, surface.causes.anchors, surface.slopes.most, conflict)
      and any link in surface.mesh.links {
        (link.a == cell or link.b == cell) and is_steep(surface.heights, link, surface.slopes.most)
      }
  }
}

// A mark only ever gives way to a steeper one, so a link that was shown still is.
proof fn stays_shown(surface: Surface, link: Link, before: [Conflict?], after: [Conflict?]) {
  require surface.mesh.links.has(link)
    and before.size == surface.mesh.size()
    and after.size == before.size
  require is_shown(surface, link, before)
  require every cell, mark in before {
    if mark is some(was) { after[cell] is some(now) and now.slope() >= was.slope() }
  }

  claim is_shown(surface, link, after)
}
