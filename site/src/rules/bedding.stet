// The second stage of laying a floor. Wherever the plain floor would leave less than the least bed
// over the slab, it's raised as far as the fixed heights allow.
import ./caps { are_bounds, cap_round, cap_ways, first_caps, is_bound, is_no_steeper, overshoots }
import ./covers { Cover, find_covers, is_called_for }
import ./mesh { Mesh }
import ./plan { Job }
import ./spread { Ground }
import ./surface { Surface, settle }

// It has no covers if the plain floor already left the least bed, and so was kept.
pub data Bedded { surface: Surface, covers: List<Cover>? }

// How high the least bed calls for a cell to be. It's 0 where it has no say.
pub fn need_at(job: Job, mesh: Mesh, slab: [Int], cell: Size) -> Int {
  if job.is_slab_cut or mesh.quarters[cell] == 0 { 0 } else { slab[cell] + job.build_up() }
}

pub fn needs_of(job: Job, mesh: Mesh, slab: [Int]) -> List<Int> {
  List.filled_by(mesh.size(), cell => need_at(job, mesh, slab, cell))
}

pub fn make_room_for_bed(take plain: Surface, needs: [Int]) -> Bedded {
  proved require needs.size == plain.mesh.size()
  claim is_bedded(old plain, needs, result)

  if every cell, need in needs { plain.heights[cell] >= need } {
    return Bedded { surface: plain, covers: none }
  }

  lay_over_slab(plain, needs)
}

// Lays the floor again over the humps that the slab makes. Where heights conflict, clearing a hump
// may lift a ramp or steepen it. Then the hump is kept lower, and the floor is laid once more.
fn lay_over_slab(plain: Surface, needs: [Int]) -> Bedded {
  proved require needs.size == plain.mesh.size()
  claim is_bedded(plain, needs, result)

  var caps = first_caps(plain), reach = 1
  loop {
    invariant caps.size == plain.mesh.size() and are_bounds(plain, caps)

    covers = find_covers(plain, caps, needs)
    grounds = List.filled_by(plain.mesh.size(), cell => {
      (was, height) = (plain.grounds[cell], covers[cell].height)
      hump = if covers[cell].is_raised() { max(was.hump, height) } else { was.hump }
      Ground { ..was, floor: max(was.floor, height), hump }
    })

    raised = settle(plain.mesh, plain.slopes, plain.causes, grounds)
    too_high = overshoots(plain, raised)
    if too_high.is_empty() { return Bedded { surface: raised, covers } }

    before = copy caps
    cap_ways(plain, edit caps, too_high)

    // Very rarely that's no help. At worst this comes to cap every cell, which is the plain floor.
    if caps == before {
      cap_round(plain, edit caps, too_high[0], reach)
      reach *= 2
    }
  }
}

// It's the same room with the same fixed heights, raised for those needs and no steeper.
spec fn is_bedded(plain: Surface, needs: [Int], bedded: Bedded) -> Bool {
  Bedded { surface, covers } = bedded
  surface.mesh == plain.mesh
    and surface.slopes == plain.slopes
    and surface.causes.anchors == plain.causes.anchors
    and is_no_steeper(plain, surface.heights)
    and is_raised_for(surface, covers, needs)
}

// Each cell is as high as it needs to be, or else as high as any floor could be there. And no cover
// asks for more than any floor that met those needs would have.
pub spec fn is_raised_for(surface: Surface, covers: List<Cover>?, needs: [Int]) -> Bool {
  needs.size == surface.heights.size
    and (every cell, height in surface.heights {
      height >= needs[cell] or is_bound(surface, cell, height)
    })
    and if covers is some(found) {
      found.size == needs.size and every cell, it in found {
        is_called_for(surface.mesh, surface.slopes.most, needs, cell, it)
      }
    }
}
