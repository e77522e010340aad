// Works out how low each cell may lie. The floor falls from every fixed height at the limit, or
// down a ramp where the limit is too gentle to reach another.
import ./anchor { Anchor, is_pinned }
import ./conflict { Conflict, is_forced }
import ./fixture { highest_level }
import ./mesh { Link, Mesh, is_barred }
import ./plan { Slope }
import ./ramps {
  Ramp, Site, are_true_ramps, clears_anchor, is_settled, has_true_least_heights, lay_ramps,
  ramp_clears, ramp_is_forced, ramps_are_even,
}
import ./spread { Ground, Reach, is_gentle, spread }
import ./units { microns_per_mm }

// The cell can't be under `height`, because of the fixed height at `source`. It has a conflict if
// it's on a ramp.
pub data Footing { height: Int, source: Size, conflict: Conflict? }

// It's none for a cell that's cut off from every fixed height. No ramp is carried over a cell
// that's `barred`.
pub fn find_footings(
  mesh: Mesh,
  anchors: [Anchor?],
  limit: Slope,
  barred: [Bool],
) -> List<Footing?> {
  proved require anchors.size == mesh.size()
  claim result.size == mesh.size()
  claim every cell, footing in result { is_founded(mesh, anchors, limit, cell, footing) }
  claim every cell, footing in result { is_needed(mesh, anchors, limit, cell, footing) }
  claim every link in mesh.links {
    is_barred(link, barred)
      or (are_even(anchors, result, limit, link.a, link.b, link.length)
        and are_even(anchors, result, limit, link.b, link.a, link.length))
  }

  least = least_heights(mesh, anchors, limit)
  site = Site { mesh, anchors, limit, least, barred }
  ramps = lay_ramps(site)
  footings = List.filled_by(mesh.size(), cell => footing_of(least[cell], ramps[cell]))
  prove every cell, footing in footings { is_founded(mesh, anchors, limit, cell, footing) } by {
    if ramps[cell] is some(ramp) {
      ramp_is_forced(site, cell, ramp)
      ramp_clears(site, cell, ramp)
    }
  }

  prove every link in mesh.links {
    is_barred(link, barred)
      or (are_even(anchors, footings, limit, link.a, link.b, link.length)
        and are_even(anchors, footings, limit, link.b, link.a, link.length))
  } by {
    if not is_barred(link, barred) {
      link_is_even(site, ramps, footings, link, link.a, link.b)
      link_is_even(site, ramps, footings, link, link.b, link.a)
    }
  }

  footings
}

// Falls as steeply as is allowed from every fixed height. That's climbing, when seen from above.
fn least_heights(mesh: Mesh, anchors: [Anchor?], limit: Slope) -> List<Reach?> {
  proved require anchors.size == mesh.size()
  claim has_true_least_heights(Site { mesh, anchors, limit, least: result, barred: [] })
  claim every link in mesh.links {
    are_close(result[link.a], result[link.b], limit * link.length)
  }

  ceiling = highest_level * microns_per_mm
  seeds = anchors.map(it => it.map(anchor => ceiling - anchor.height()))
  drops = spread(mesh, seeds, limit, List.filled(mesh.size(), Ground {}))
  drops.map(it => it.map(drop => Reach { ..drop, height: ceiling - drop.height }))
}

fn footing_of(least: Reach?, ramp: Ramp?) -> Footing? {
  Reach { height, source, .. } = try least
  eased = ramp else return Footing { height, source, conflict: none }
  Footing {
    height: min(height, eased.height()),
    source: eased.high.source,
    conflict: eased.conflict(),
  }
}

// It's at the cell's own fixed height, or for a door at least that, and its conflict is real.
pub spec fn is_founded(
  mesh: Mesh,
  anchors: [Anchor?],
  limit: Int,
  cell: Int,
  footing: Footing?,
) -> Bool {
  found = footing else return anchors[cell] is none
  (if found.conflict is some(it) { is_forced(mesh, anchors, limit, it) and it.slope() > limit })
    and if anchors[cell] is some(fixed) {
      found.height >= fixed.height()
        and if fixed.is_exact() { found.height == fixed.height() and found.conflict is none }
    }
}

// No floor could be lower there, if it met the fixed heights and kept within the limit.
pub spec fn is_needed(
  mesh: Mesh,
  anchors: [Anchor?],
  limit: Int,
  cell: Int,
  footing: Footing?,
) -> Bool {
  found = footing else return true
  every heights: List<Int> {
    if is_gentle(mesh, heights, limit) and meets_anchors(anchors, heights) {
      heights[cell] >= found.height
    }
  }
}

pub spec fn meets_anchors(anchors: [Anchor?], heights: [Int]) -> Bool {
  heights.size == anchors.size and every cell, anchor in anchors {
    if anchor is some(it) {
      if it.is_exact() { heights[cell] == it.height() } else { heights[cell] >= it.height() }
    }
  }
}

// The slope that a link may have, as seen from the end whose footing comes first.
pub spec fn allowed_slope(own: Footing?, near: Footing?, limit: Int) -> Int {
  if own is some(footing) and footing.conflict is some(it) { return it.slope() }
  if near is some(footing) and footing.conflict is some(it) { return it.slope() }
  limit
}

// Unless both cells are pinned, the footings keep within the slope that's allowed between them.
pub spec fn are_even(
  anchors: [Anchor?],
  footings: [Footing?],
  limit: Int,
  cell: Int,
  other: Int,
  length: Int,
) -> Bool {
  gap = (footings[cell]?.height else 0) - (footings[other]?.height else 0)
  (is_pinned(anchors[cell]) and is_pinned(anchors[other]))
    or gap.abs() <= allowed_slope(footings[cell], footings[other], limit) * length
}

spec fn are_close(a: Reach?, b: Reach?, rise: Int) -> Bool {
  (a is none) == (b is none) and ((a?.height else 0) - (b?.height else 0)).abs() <= rise
}

proof fn link_is_even(
  site: Site,
  ramps: [Ramp?],
  footings: [Footing?],
  link: Link,
  cell: Size,
  other: Size,
) {
  require has_true_least_heights(site)
    and are_true_ramps(site, ramps)
    and footings.size == ramps.size
    and cell < ramps.size
    and other < ramps.size
  require footings[cell] == footing_of(site.least[cell], ramps[cell])
    and footings[other] == footing_of(site.least[other], ramps[other])
  require clears_anchor(site, cell, ramps[cell]) and clears_anchor(site, other, ramps[other])
  require not is_barred(link, site.barred)
    and is_settled(site, ramps, link, cell, other)
    and is_settled(site, ramps, link, other, cell)
  require are_close(site.least[cell], site.least[other], site.limit * link.length)
  claim are_even(site.anchors, footings, site.limit, cell, other, link.length)

  if ramps[cell] is some(own) {
    ramp_is_forced(site, cell, own)
    ramp_clears(site, cell, own)
  }

  if ramps[other] is some(near) {
    ramp_is_forced(site, other, near)
    ramp_clears(site, other, near)
  }

  if ramps[cell] is some(own) and ramps[other] is some(near) {
    ramps_are_even(site, cell, own, other, near, link.length)
    ramps_are_even(site, other, near, cell, own, link.length)
  }
}
