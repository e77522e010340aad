// Lays the footings round the drains. A ramp ends at a drain, since the ground behind it needn't be
// in line. But the limit holds across a drain, so a ramp is carried over one wherever the ground
// would otherwise be steeper than anything forces.
import ./anchor { Anchor }
import ./blame { Causes, are_real, is_ramped }
import ./conflict { Conflict }
import ./footings { Footing, find_footings, is_needed }
import ./mesh { Mesh, is_barred }
import ./plan { Slope }

// `floors` has just the heights of the footings.
pub data Groundwork { footings: List<Footing?>, floors: List<Int>, strains: List<Conflict?> }

pub fn lay_groundwork(mesh: Mesh, anchors: [Anchor?], limit: Slope) -> Groundwork {
  proved require anchors.size == mesh.size()
  claim are_real(mesh, Causes {
    anchors,
    footings: result.footings,
    strains: result.strains,
    limit,
  })

  claim every cell, it in result.footings { is_needed(mesh, anchors, limit, cell, it) }
  claim result.floors == result.footings.map(it => it?.height else 0)
  claim every link in mesh.links {
    is_ramped(
      Causes { anchors, footings: result.footings, strains: result.strains, limit },
      result.floors,
      link,
    )
  }

  is_drain = anchors.map(it => it?.grip == :outlet)
  unstrained = List<Conflict?>.filled(mesh.size(), none)
  var barred = copy is_drain

  // Each pass that fails opens up a drain, and with none barred the footings are always even.
  loop {
    footings = find_footings(mesh, anchors, limit, barred)
    floors = footings.map(it => it?.height else 0)
    plain = Causes { anchors, footings, strains: unstrained, limit }
    strains = List.filled_by(mesh.size(), cell => if is_drain[cell] {
      plain.strain_at(mesh, floors, cell)
    } else {
      none
    })

    causes = Causes { ..plain, strains }
    uneven = mesh.links.filter(
      it => is_barred(it, barred) and (floors[it.a] - floors[it.b]).abs() > causes.allowed_rise(it)
    )
    if uneven.is_empty() { return Groundwork { footings, floors, strains } }
    for link in uneven {
      if link.over() is some((first, last)) { (barred[first], barred[last]) = (false, false) }
    }
  }
}
