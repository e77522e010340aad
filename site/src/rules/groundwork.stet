// Lays the footings round the drains. A ramp ends at a drain, since the ground behind it needn't be
// in line. But the limit holds across a drain, so a ramp is carried over one wherever the ground
// would otherwise be steeper than anything forces.
import ./anchor { Anchor, is_drain }
import ./blame { Causes, are_true_causes, is_ramped }
import ./footings { are_even, find_footings, is_needed }
import ./mesh { Link, Mesh, is_barred }
import ./plan { Slope }

pub fn lay_groundwork(mesh: Mesh, anchors: [Anchor?], limit: Slope) -> Causes {
  proved require anchors.size == mesh.size()
  claim result.anchors == anchors and result.limit == limit and is_groundwork(mesh, result)

  var barred = anchors.map(it => is_drain(it))

  // Each pass that fails opens up a drain, and with none barred the footings are always even.
  loop {
    var causes = Causes {
      anchors,
      footings: find_footings(mesh, anchors, limit, barred),
      strains: List.filled(mesh.size(), none),
      limit,
    }

    floors = causes.floors()
    causes.strains = List.filled_by(mesh.size(), cell => if is_drain(anchors[cell]) {
      causes.strain_at(mesh, floors, cell)
    } else {
      none
    })

    uneven = mesh.links.filter(
      it => is_barred(it, barred) and (floors[it.a] - floors[it.b]).abs() > causes.allowed_rise(it)
    )
    if uneven.is_empty() {
      prove every link in mesh.links { is_ramped(causes, floors, link) } by {
        if not is_barred(link, barred) { even_link_is_ramped(mesh, causes, link) }
      }

      return causes
    }

    for link in uneven {
      if link.over() is some((first, last)) { (barred[first], barred[last]) = (false, false) }
    }
  }
}

// Every conflict is real, and no footing is higher than any floor would be. The footings are only
// too steep where there's a conflict.
pub spec fn is_groundwork(mesh: Mesh, causes: Causes) -> Bool {
  are_true_causes(mesh, causes)
    and (every cell, it in causes.footings {
      is_needed(mesh, causes.anchors, causes.limit, cell, it)
    })
    and every link in mesh.links { is_ramped(causes, causes.floors(), link) }
}

// Whatever slope even footings have along a link, a conflict at its ends allows that much.
proof fn even_link_is_ramped(mesh: Mesh, causes: Causes, link: Link) {
  require are_true_causes(mesh, causes) and mesh.links.has(link)
  require are_even(causes.anchors, causes.footings, causes.limit, link.a, link.b, link.length)
  require are_even(causes.anchors, causes.footings, causes.limit, link.b, link.a, link.length)
  claim is_ramped(causes, causes.floors(), link)
}
