// Works out how low and how high each cell may lie, given the fixed heights and the slopes.
import ./anchor { Anchor, is_drain }
import ./blame { Causes, are_true_causes, is_ramped }
import ./conflict { slope_of }
import ./crests { is_trusted }
import ./fixture { lowest_level }
import ./mesh { Link, Mesh, joins }
import ./plan { Slope }
import ./spread {
  Ground, Reach, are_within, ground_under, is_blocked, is_settled, leads_down, spread,
}
import ./units { microns_per_mm }

// What the fixed heights ask of one cell. `most` is how high it can be without falling too steeply
// to one of them, and `shedding` is how high it must be to fall to a drain. `ground` is the height
// of its footing, or more where that has had to be raised.
pub data Demands { most: Reach?, shedding: Reach?, ground: Int }

// The height that the cell is laid at.
pub fn Demands.height(self) -> Int {
  // A part that no drain reaches lies at the lowest level that can be built.
  bare = max(@ground, lowest_level * microns_per_mm)
  wanted = @shedding?.height else bare
  min(wanted, @most?.height else wanted)
}

// It's laid at least that high, unless it's as high as it may be.
pub spec fn Demands.reaches(self, height: Int) -> Bool {
  @height() >= height or @height() == @most?.height
}

// `grounds` is what water has to get over. The limit holds along every link, even one that water
// can't take.
pub fn find_demands(mesh: Mesh, causes: Causes, least: Slope, grounds: [Ground]) -> List<Demands> {
  proved require are_true_causes(mesh, causes)
    and least <= causes.limit
    and is_ground_of(causes, grounds)
  proved require every link in mesh.links { is_ramped(causes, causes.floors(), link) }

  claim result.size == mesh.size()
  claim every cell, it in result { respects(it.height(), causes.anchors[cell]) }

  claim every cell, it in result { it.reaches(grounds[cell].floor) }
  claim is_lowest_shedding(mesh, causes.anchors, least, grounds, result)
  claim every cell, it in result { is_highest(mesh, causes, cell, it.most) }
  claim every cell in 0..result.size {
    sheds_if_it_can(mesh, causes, least, grounds, result, result.map(it => it.height()), cell)
  }

  // So a cell that's too far below another always has room to be lifted.
  claim every link in mesh.links {
    is_ramped(causes, result.map(it => it.most?.height else 0), link)
  }

  Causes { anchors, footings, strains, limit } = causes
  pins = anchors.map(it => if it is some(a) and a.is_exact() { some(a.height()) } else { none })
  outlets = anchors.map(it => if is_drain(it) { it?.height() } else { none })
  strained = List.filled_by(mesh.size(), cell => Ground {
    floor: footings[cell]?.height else 0,
    slope: slope_of(strains[cell]),
  })

  most = spread(mesh, pins, limit, strained)
  shedding = spread(mesh, outlets, least, grounds)
  demands = List.filled_by(mesh.size(), cell => Demands {
    most: most[cell],
    shedding: shedding[cell],
    ground: grounds[cell].floor,
  })

  spec heights = demands.map(it => it.height())
  prove every link in mesh.links {
    ground_under(link, strained).slope == slope_of(causes.under(link))
  }

  prove every cell in 0..demands.size {
    every link in mesh.links {
      if leads_down(link, least, grounds, shedding, cell)
          and shedding[cell]?.height == heights[cell] {
        is_way_off(causes, least, grounds, heights, false, link, cell)
      }
    }
  }

  prove every cell in 0..demands.size {
    every link in mesh.links {
      if leads_down(link, limit, strained, most, cell) and most[cell]?.height == heights[cell] {
        is_way_off(causes, least, grounds, heights, true, link, cell)
      }
    }
  }

  demands
}

// The height can be built, and is the cell's own fixed height, or for a door at least that.
pub spec fn respects(height: Int, anchor: Anchor?) -> Bool {
  height >= lowest_level * microns_per_mm
    and if anchor is some(fixed) {
      if fixed.is_exact() { height == fixed.height() } else { height >= fixed.height() }
    }
}

// Water can't pass over a drain, and has to get over the footings at least.
pub spec fn is_ground_of(causes: Causes, grounds: [Ground]) -> Bool {
  grounds.size == causes.anchors.size
    and grounds.size == causes.footings.size
    and every cell, ground in grounds {
      ground.is_barred == (causes.anchors[cell]?.grip == :outlet)
        and ground.slope == 0
        and ground.floor >= (causes.footings[cell]?.height else 0)
    }
}

// No floor that meets the fixed heights and keeps within the limit could be higher there.
pub spec fn is_highest(mesh: Mesh, causes: Causes, cell: Int, most: Reach?) -> Bool {
  if most is some(reach) {
    are_within(mesh, causes.limit, reach.source, cell, reach.run)
      and causes.anchors.get(reach.source) is some(some(pin))
      and pin.is_exact()
      and reach.height >= pin.height() + causes.limit * reach.run
  }
}

// Shedding starts at each drain's own height, and climbs no more than the least slope and the
// ground on its way call for.
pub spec fn is_lowest_shedding(
  mesh: Mesh,
  anchors: [Anchor?],
  slope: Int,
  grounds: [Ground],
  demands: [Demands],
) -> Bool {
  (every cell, it in demands {
    if anchors[cell] is some(drain) and drain.grip == :outlet {
      it.shedding is some(own) and own.height <= max(drain.height(), grounds[cell].floor)
    }
  })
    and every link in mesh.links {
      (a, b) = (demands[link.a].shedding, demands[link.b].shedding)
      is_settled(link, a, link.b, b, slope, grounds)
        and is_settled(link, b, link.a, a, slope, grounds)
    }
}

// A cell that has a drain in reach also has a way down, unless it's that drain, or is held too low.
// Then it's an edge, or its way down at the limit is closed to water.
pub spec fn sheds_if_it_can(
  mesh: Mesh,
  causes: Causes,
  slope: Int,
  grounds: [Ground],
  demands: [Demands],
  heights: [Int],
  cell: Int,
) -> Bool {
  needed = demands[cell].shedding else return true
  is_held = heights[cell] < needed.height
  causes.anchors[cell]?.grip == :outlet
    or (is_held and causes.anchors[cell]?.grip == :edge)
    or any link in mesh.links {
      is_way_off(causes, slope, grounds, heights, is_held, link, cell)
    }
}

pub spec fn is_way_off(
  causes: Causes,
  slope: Int,
  grounds: [Ground],
  heights: [Int],
  is_held: Bool,
  link: Link,
  cell: Int,
) -> Bool {
  other = if link.a == cell { link.b } else { link.a }
  fall = heights[cell] - heights[other]
  joins(link, cell, other)
    and if is_blocked(link, cell, grounds) {
      is_held and fall >= causes.limit * link.length
    } else {
      fall >= slope * link.length and is_trusted(causes, grounds, heights, link)
    }
}
