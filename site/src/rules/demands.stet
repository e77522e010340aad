// Works out how low and how high each cell may lie, given the fixed heights and the slopes.
import ./anchor { Anchor, is_pinned, microns_per_mm }
import ./conflict { Conflict }
import ./fixture { lowest_level }
import ./footings { Footing, allowed_slope, find_footings, is_founded, is_needed }
import ./mesh { Link, Mesh, joins }
import ./plan { Slopes }
import ./spread { Reach, is_settled, spread }

// What the fixed heights ask of one cell. `least` is how low it can be without falling too steeply
// from one of them, and `most` is how high. `shedding` is how high it must be to fall to a drain.
pub data Demands { least: Footing?, most: Reach?, shedding: Reach? }

pub fn Demands.conflict(self) -> Conflict? { (try @least).conflict }

// The height that the cell is laid at.
pub fn Demands.height(self) -> Int {
  // A part that no drain reaches lies at the lowest level that can be built.
  bare = max(@least?.height else 0, lowest_level * microns_per_mm)
  wanted = @shedding?.height else bare
  min(wanted, @most?.height else wanted)
}

pub fn find_demands(mesh: Mesh, anchors: [Anchor?], slopes: Slopes) -> List<Demands> {
  proved require anchors.size == mesh.size()
  claim result.size == mesh.size()
  claim every cell, it in result { is_founded(mesh, anchors, slopes.most, cell, it.least) }
  claim every cell, it in result { respects(it.height(), anchors[cell]) }
  claim every link in mesh.links { is_ramped(anchors, result, slopes.most, link) }
  claim is_lowest_shedding(mesh, anchors, slopes, result)
  claim every cell in 0..result.size { sheds_if_it_can(mesh, anchors, slopes.least, result, cell) }

  least = find_footings(mesh, anchors, slopes.most)
  floors = least.map(it => it?.height else 0)
  pins = anchors.map(it => if it is some(a) and a.is_exact() { some(a.height()) } else { none })
  outlets =
    anchors.map(it => if it is some(a) and a.grip == :outlet { some(a.height()) } else { none })
  most = spread(mesh, pins, Slopes.only(slopes.most), floors)
  shedding = spread(mesh, outlets, slopes, floors)
  demands = List.filled_by(mesh.size(), cell => Demands {
    least: least[cell],
    most: most[cell],
    shedding: shedding[cell],
  })

  prove every cell, it in demands { it.height() >= floors[cell] }
  prove every link in mesh.links {
    rise = slopes.most * link.length
    demands[link.a].height() <= max(demands[link.b].height() + rise, floors[link.a])
      and demands[link.b].height() <= max(demands[link.a].height() + rise, floors[link.b])
  }

  demands
}

// The height can be built, and is the cell's own fixed height, or for a door at least that.
pub spec fn respects(height: Int, anchor: Anchor?) -> Bool {
  height >= lowest_level * microns_per_mm
    and if anchor is some(fixed) {
      if fixed.is_exact() { height == fixed.height() } else { height >= fixed.height() }
    }
}

// A link keeps within the limit, or within the slope of the ramp at each end, unless both of its
// ends are fixed heights.
pub spec fn is_ramped(anchors: [Anchor?], demands: [Demands], limit: Int, link: Link) -> Bool {
  (a, b) = (demands[link.a], demands[link.b])
  gap = (a.height() - b.height()).abs()
  (is_pinned(anchors[link.a]) and is_pinned(anchors[link.b]))
    or (gap <= allowed_slope(a.least, b.least, limit) * link.length
      and gap <= allowed_slope(b.least, a.least, limit) * link.length)
}

// Shedding starts at each drain's own height, and climbs no more than the least slope and the
// footings on its way call for.
pub spec fn is_lowest_shedding(
  mesh: Mesh,
  anchors: [Anchor?],
  slopes: Slopes,
  demands: [Demands],
) -> Bool {
  (every cell, it in demands {
    is_needed(mesh, anchors, slopes.most, cell, it.least)
      and if anchors[cell] is some(drain) and drain.grip == :outlet {
        it.shedding?.height == drain.height()
      }
  })
    and every link in mesh.links {
      (a, b, rise) = (demands[link.a], demands[link.b], slopes.least * link.length)
      hump = max(footing_at(demands, link.a + link.step), footing_at(demands, link.b - link.step))
      is_settled(a.shedding, b.shedding, rise, max(footing_at(demands, link.b), hump))
        and is_settled(b.shedding, a.shedding, rise, max(footing_at(demands, link.a), hump))
    }
}

pub spec fn footing_at(demands: [Demands], cell: Int) -> Int {
  demands.get(cell)?.least?.height else 0
}

// A cell that has a drain in reach also has a way down, unless it's that drain, or is an edge
// that's pinned too low.
pub spec fn sheds_if_it_can(
  mesh: Mesh,
  anchors: [Anchor?],
  slope: Int,
  demands: [Demands],
  cell: Int,
) -> Bool {
  needed = demands[cell].shedding else return true
  anchors[cell]?.grip == :outlet
    or (anchors[cell]?.grip == :edge and demands[cell].height() < needed.height)
    or any link in mesh.links {
      other = if link.a == cell { link.b } else { link.a }
      joins(link, cell, other)
        and demands[cell].height() - demands[other].height() >= slope * link.length
    }
}
