// Works out how far the floor has to rise to leave the least bed over the slab, where it can.
import ./caps { Cap, are_bounds, is_bound }
import ./demands { Demands }
import ./mesh { Mesh }
import ./spread { Ground, is_gentle, spread }
import ./surface { Surface }

// The cell can't be under `height`, because of the slab at the cell `hump`. `holder` is the cell of
// the fixed height that limits how far it can rise, if there's one in reach. `plain` is what would
// be asked of it with no slab in the way.
pub data Cover { height: Int, hump: Size, holder: Size?, plain: Demands }

pub fn Cover.is_raised(self) -> Bool { @height > @plain.height() }

// `plain` is the floor as it would be on any slab, and `needs` is how high the least bed calls for
// it to be.
pub fn find_covers(plain: Surface, caps: [Cap?], needs: [Int]) -> List<Cover> {
  proved require caps.size == plain.mesh.size() and needs.size == plain.mesh.size()
  proved require are_bounds(plain, caps)
  claim result.size == plain.mesh.size()
  claim every cell, it in result { it.height >= needs[cell] or is_bound(plain, cell, it.height) }
  claim every cell, it in result {
    is_called_for(plain.mesh, plain.slopes.most, needs, cell, it)
  }

  (mesh, limit) = (plain.mesh, plain.slopes.most)
  floors = plain.heights.map(it => Ground { floor: it })
  ceilings = spread(mesh, caps.map(it => it?.height), limit, floors)
  wanted =
    List.filled_by(mesh.size(), cell => min(needs[cell], ceilings[cell]?.height else needs[cell]))

  // Falling away is climbing, when seen from above. A cell that can't rise raises nothing else.
  top = wanted.max() else 0
  grounds = List.filled_by(mesh.size(), cell => Ground {
    is_closed: ceilings[cell]?.height == plain.heights[cell],
  })

  drops = spread(mesh, wanted.map(it => some(top - it)), limit, grounds)
  List.filled_by(mesh.size(), cell => {
    drop = drops[cell] else panic("every cell is a seed")
    holder = if ceilings[cell] is some(it) { caps[it.source]?.holder } else { none }
    Cover { height: top - drop.height, hump: drop.source, holder, plain: plain.demands[cell] }
  })
}

// No floor could be under the cover, if it met every need and kept within the limit.
pub spec fn is_called_for(mesh: Mesh, limit: Int, needs: [Int], cell: Int, cover: Cover) -> Bool {
  0 <= cell < mesh.size() and every heights: List<Int> {
    if is_gentle(mesh, heights, limit) and meets_needs(needs, heights) {
      heights[cell] >= cover.height
    }
  }
}

pub spec fn meets_needs(needs: [Int], heights: [Int]) -> Bool {
  heights.size == needs.size and every cell, need in needs { heights[cell] >= need }
}
