// The cells that the slab mustn't raise. The floor round them can only climb at the limit.
import ./conflict { Conflict, is_forced }
import ./footings { meets_anchors }
import ./mesh { Link }
import ./spread { ground_under, is_blocked, is_gentle }
import ./surface { Surface }

// The cell can't be raised over `height`, because of the fixed height at the cell `holder`.
pub data Cap { height: Int, holder: Size }

// A cell that's pinned stays as it is, and so does one that's on a ramp.
pub fn first_caps(plain: Surface) -> List<Cap?> {
  claim result.size == plain.mesh.size() and are_bounds(plain, result)

  List.filled_by(plain.mesh.size(), cell => {
    height = plain.heights[cell]
    if plain.causes.anchors[cell]?.is_exact() == true { return some(Cap { height, holder: cell }) }
    plain.conflict_at(cell).map(it => Cap { height, holder: it.low })
  })
}

pub spec fn are_bounds(plain: Surface, caps: [Cap?]) -> Bool {
  every cell, cap in caps {
    if cap is some(it) { is_bound(plain, cell, it.height) }
  }
}

// No floor that meets the fixed heights and keeps within the limit is over `height` at this cell.
pub spec fn is_bound(surface: Surface, cell: Int, height: Int) -> Bool {
  0 <= cell < surface.mesh.size() and every other: List<Int> {
    if is_gentle(surface.mesh, other, surface.slopes.most)
        and meets_anchors(surface.causes.anchors, other) {
      other[cell] <= height
    }
  }
}

// A cell that has risen over `height`, where this conflict leaves it no room to.
pub data Overshoot { cell: Size, height: Int, conflict: Conflict }

// The cells where raising the floor has moved a ramp, or has steepened a link beyond the limit.
pub fn overshoots(plain: Surface, raised: Surface) -> List<Overshoot> {
  proved require raised.mesh == plain.mesh and raised.slopes == plain.slopes
  proved require raised.causes.anchors == plain.causes.anchors
  claim every it in result {
    is_forced(plain.mesh, plain.causes.anchors, plain.slopes.most, it.conflict)
  }

  claim if result.is_empty() { is_no_steeper(plain, raised.heights) }

  var found = List<Overshoot>()
  for cell, height in plain.heights {
    conflict = plain.conflict_at(cell) else continue
    if raised.heights[cell] != height { found.push(Overshoot { cell, height, conflict }) }
  }

  for link in plain.mesh.links {
    (a, b) = (raised.heights[link.a], raised.heights[link.b])
    rise = (plain.heights[link.a] - plain.heights[link.b]).abs()
    allowed = max(plain.slopes.most * link.length, rise)
    if (a - b).abs() <= allowed { continue }
    found.push(Overshoot {
      cell: if a > b { link.a } else { link.b },
      height: min(a, b) + allowed,
      conflict: raised.causes.blame(link, link.a, link.b)
        else panic("only a conflict makes a link steep"),
    })
  }

  found
}

// Every ramp is as it was, and no link is over the limit unless it was at least as steep before.
pub spec fn is_no_steeper(plain: Surface, heights: [Int]) -> Bool {
  heights.size == plain.heights.size
    and (every cell, it in plain.causes.footings {
      it?.conflict is none or heights[cell] == plain.heights[cell]
    })
    and every link in plain.mesh.links {
      rise = (heights[link.a] - heights[link.b]).abs()
      rise <= plain.slopes.most * link.length
        or rise <= (plain.heights[link.a] - plain.heights[link.b]).abs()
    }
}

// Caps each of those cells, and the way that it shed by on the plain floor, so that it can still
// shed without rising.
pub fn cap_ways(plain: Surface, edit caps: List<Cap?>, too_high: [Overshoot]) {
  claim caps.size == old caps.size

  var pending = too_high.map(it => (it.cell, Cap { height: it.height, holder: it.conflict.low }))
  var followed = Map<Size, Int>()
  while pending.pop() is some((cell, cap)) {
    lower_cap(edit caps[cell], cap)
    height = max(cap.height, (plain.demands[cell].shedding else continue).height)
    if followed.get(cell) is some(known) and known <= height { continue }
    followed[cell] = height
    (link, next) = lowest_way(plain, cell) else continue
    pending.push((next, Cap { ..cap, height: height - plain.slopes.least * link.length }))
    if link.over() is some((first, last)) {
      pending.extend([(first, Cap { ..cap, height }), (last, Cap { ..cap, height })])
    }
  }
}

// Keeps all the floor that's within `reach` steps of the overshoot as it was.
pub fn cap_round(plain: Surface, edit caps: List<Cap?>, overshoot: Overshoot, reach: Int) {
  claim caps.size == old caps.size

  middle = plain.mesh.room.point_of(overshoot.cell)
  for cell, height in plain.heights {
    point = plain.mesh.room.point_of(cell)
    if max((point.x - middle.x).abs(), (point.y - middle.y).abs()) <= reach {
      lower_cap(edit caps[cell], Cap { height, holder: overshoot.conflict.low })
    }
  }
}

fn lower_cap(edit cap: Cap?, other: Cap) {
  if cap is some(it) and it.height <= other.height { return }
  cap = other
}

// The link that lets the cell shed from lowest down, and its far end. A drain needs none.
fn lowest_way(plain: Surface, cell: Size) -> (Link, Size)? {
  if plain.is_drain(cell) { return none }
  height = (try plain.demands[cell].shedding).height
  var best: (Link, Size)? = none, lowest = height + 1
  for link in plain.mesh.links_at(cell) {
    if is_blocked(link, cell, plain.grounds) { continue }
    if ground_under(link, plain.grounds).hump > height { continue }
    next = link.far_end(cell)
    climbed = (plain.demands[next].shedding else continue).height + plain.slopes.least * link.length
    if climbed < lowest { (best, lowest) = ((link, next), climbed) }
  }

  best
}
