// Marks the ground that's steeper than the limit, and names the heights that are to blame.
import ./demands { Conflict, is_forced }
import ./mesh { Link }
import ./surface { Surface, is_steep }

// For each cell, gives the conflict that makes it too steep, or none if it isn't.
pub fn mark_steep(surface: Surface) -> List<Conflict?> {
  claim are_marks_of(surface, result)

  var marks = List<Conflict?>.filled(surface.mesh.size(), none)
  for link in surface.mesh.links {
    if not is_steep(surface.heights, link, surface.slopes.most) { continue }
    (at_a, at_b) = (surface.demands[link.a].conflict(), surface.demands[link.b].conflict())
    marks[link.a] = if at_a is none { at_b } else { at_a }
    marks[link.b] = if at_b is none { at_a } else { at_b }
  }

  marks
}

pub spec fn are_marks_of(surface: Surface, marks: [Conflict?]) -> Bool {
  marks.size == surface.mesh.size()
    and (every link in surface.mesh.links { is_shown(surface, link, marks) })
    and every cell, mark in marks { is_deserved(surface, cell, mark) }
}

// Both ends of a link that's too steep are marked.
pub spec fn is_shown(surface: Surface, link: Link, marks: [Conflict?]) -> Bool {
  if (surface.heights[link.a] - surface.heights[link.b]).abs() > surface.slopes.most * link.length {
    marks[link.a] is not none and marks[link.b] is not none
  }
}

// A marked cell really is too steep, and the two heights that it names leave no way round that.
pub spec fn is_deserved(surface: Surface, cell: Int, mark: Conflict?) -> Bool {
  if mark is some(conflict) {
    is_forced(surface.mesh, surface.anchors, surface.slopes.most, conflict)
      and any link in surface.mesh.links {
        (link.a == cell or link.b == cell) and is_steep(surface.heights, link, surface.slopes.most)
      }
  }
}
