// Carries heights outward across the floor at a steady slope. Heights are in micrometres here, so
// that a slope in millimetres for each metre, times a length in millimetres, is exact.
import ./mesh { Link, Mesh, joins }
import ./plan { Slope }

// A height that was reached by climbing from the cell `source`, over `run` millimetres of floor.
pub data Reach { height: Int, source: Size, run: Int }

// What a climb has to respect at one cell. It can't end there under `floor`. If it passes over the
// cell, it can't end under `hump` or be gentler than `slope`, and it can't pass one that's barred.
// It can end at a cell that's closed, but can't go on from there.
pub data Ground {
  floor: Int = 0,
  hump: Int = 0,
  slope: Int = 0,
  is_barred: Bool = false,
  is_closed: Bool = false,
}

// What a climb has to respect in all the cells that a link passes over.
pub fn ground_under(link: Link, grounds: [Ground]) -> Ground {
  (first, last) = link.over() else return Ground {}
  (a, b) = (grounds.get(first) else Ground {}, grounds.get(last) else Ground {})
  Ground {
    hump: max(a.hump, b.hump),
    slope: max(a.slope, b.slope),
    is_barred: a.is_barred or b.is_barred,
  }
}

// The least height that a climb along the link can end at.
pub spec fn climb(link: Link, start: Int, to: Size, slope: Int, grounds: [Ground]) -> Int {
  under = ground_under(link, grounds)
  max(start + max(slope, under.slope) * link.length, max(under.hump, grounds[to].floor))
}

// Whether no climb can be made along the link to `upper`, and so no water can run down from there.
pub fn is_blocked(link: Link, upper: Int, grounds: [Ground]) -> Bool {
  ground_under(link, grounds).is_barred or grounds.get(link.far_end(upper))?.is_closed == true
}

// No link of this surface is steeper than `slope`.
pub spec fn is_gentle(mesh: Mesh, heights: [Int], slope: Int) -> Bool {
  heights.size == mesh.size() and every link in mesh.links {
    (heights[link.a] - heights[link.b]).abs() <= slope * link.length
  }
}

// No surface can rise more between these cells than `run` allows, without being too steep
// somewhere.
pub spec fn are_within(mesh: Mesh, slope: Int, from: Int, to: Int, run: Int) -> Bool {
  0 <= from < mesh.size() and 0 <= to < mesh.size() and run >= 0 and every heights: List<Int> {
    if is_gentle(mesh, heights, slope) { (heights[from] - heights[to]).abs() <= slope * run }
  }
}

// The reach really comes from a seed, and has climbed all the way.
pub spec fn is_earned(mesh: Mesh, seeds: [Int?], slope: Int, cell: Int, reach: Reach) -> Bool {
  are_within(mesh, slope, reach.source, cell, reach.run)
    and seeds.get(reach.source) is some(some(seed))
    and reach.height >= seed + slope * reach.run
}

// Climbing from one cell to the other finds nothing lower than what's there.
pub spec fn is_settled(
  link: Link,
  from: Reach?,
  to: Size,
  end: Reach?,
  slope: Int,
  grounds: [Ground],
) -> Bool {
  if from is some(start) and not is_blocked(link, to, grounds) {
    end is some(it) and it.height <= climb(link, start.height, to, slope, grounds)
  }
}

// Every reach is earned and is on or above its floor, and no seed has been lost.
pub spec fn is_progress(
  mesh: Mesh,
  seeds: [Int?],
  slope: Int,
  grounds: [Ground],
  best: [Reach?],
) -> Bool {
  best.size == mesh.size() and every cell in 0..best.size {
    match best[cell] {
      none => seeds[cell] is none
      some(reach) => reach.height >= grounds[cell].floor
        and is_earned(mesh, seeds, slope, cell, reach)
        and (if seeds[cell] is some(seed) { reach.height <= max(seed, grounds[cell].floor) })
    }
  }
}

// Unless it's a seed, a cell that's been reached has a neighbour that's a whole climb lower.
pub spec fn is_fed(
  mesh: Mesh,
  seeds: [Int?],
  slope: Int,
  grounds: [Ground],
  best: [Reach?],
  cell: Size,
) -> Bool {
  best[cell] is none
    or seeds[cell] is not none
    or any link in mesh.links { leads_down(link, slope, grounds, best, cell) }
}

pub spec fn leads_down(
  link: Link,
  slope: Int,
  grounds: [Ground],
  best: [Reach?],
  cell: Size,
) -> Bool {
  other = if link.a == cell { link.b } else { link.a }
  joins(link, cell, other)
    and best[cell] is some(upper)
    and best[other] is some(under)
    and not is_blocked(link, cell, grounds)
    and upper.height >= climb(link, under.height, cell, slope, grounds)
}

// For each cell, finds the lowest height that can be reached by climbing from a seed at this slope,
// as the ground allows. It's none for a cell that's cut off from every seed.
pub fn spread(mesh: Mesh, seeds: [Int?], slope: Slope, grounds: [Ground]) -> List<Reach?> {
  proved require seeds.size == mesh.size() and grounds.size == mesh.size()
  claim is_progress(mesh, seeds, slope, grounds, result)
  claim every link in mesh.links {
    is_settled(link, result[link.b], link.a, result[link.a], slope, grounds)
      and is_settled(link, result[link.a], link.b, result[link.b], slope, grounds)
  }

  claim every cell in 0..mesh.size() { is_fed(mesh, seeds, slope, grounds, result, cell) }

  var best = List.filled_by(mesh.size(), cell => seeds[cell].map(seed => Reach {
    height: max(seed, grounds[cell].floor),
    source: cell,
    run: 0,
  }))

  // One sweep each way settles an open room. Each corner to be turned may take another.
  loop {
    // Heights only come down, and only by real climbs, so the order of the links doesn't matter.
    invariant is_progress(mesh, seeds, slope, grounds, best)

    var has_changed = false
    for done, link in mesh.links {
      invariant has_changed or every it in mesh.links[..done] {
        is_settled(it, best[it.b], it.a, best[it.a], slope, grounds)
      }

      proof extend_run(mesh, slope, link, link.b, link.a, best[link.b])
      if lower(edit best, link, link.b, link.a, slope, grounds) { has_changed = true }
    }

    for done, link in reverse mesh.links {
      invariant has_changed
        or every it in mesh.links { is_settled(it, best[it.b], it.a, best[it.a], slope, grounds) }

      invariant has_changed or every it in mesh.links[done..] {
        is_settled(it, best[it.a], it.b, best[it.b], slope, grounds)
      }

      proof extend_run(mesh, slope, link, link.a, link.b, best[link.a])
      if lower(edit best, link, link.a, link.b, slope, grounds) { has_changed = true }
    }

    if not has_changed { return best }
  }
}

// Returns whether climbing from `from` was a lower way to reach `to`.
fn lower(
  edit best: List<Reach?>,
  link: Link,
  from: Size,
  to: Size,
  slope: Slope,
  grounds: [Ground],
) -> Bool {
  proved require from < best.size and to < best.size and grounds.size == best.size
  claim result or (best == old best and is_settled(link, best[from], to, best[to], slope, grounds))

  start = best[from] else return false

  // Most links are no help even at their gentlest, which is quicker to see.
  if best[to] is some(end) and end.height <= start.height + slope * link.length { return false }
  under = ground_under(link, grounds)
  height =
    max(start.height + max(slope, under.slope) * link.length, max(under.hump, grounds[to].floor))
  if best[to] is some(end) and end.height <= height { return false }
  if is_blocked(link, to, grounds) { return false }
  best[to] = Reach { height, source: start.source, run: start.run + link.length }
  true
}

// Going along one more link adds its length to the run.
pub proof fn extend_run(mesh: Mesh, slope: Slope, link: Link, from: Size, to: Size, start: Reach?) {
  require mesh.links.has(link)
    and ((from, to) == (link.a, link.b) or (from, to) == (link.b, link.a))
  claim if start is some(reach) and are_within(mesh, slope, reach.source, from, reach.run) {
    are_within(mesh, slope, reach.source, to, reach.run + link.length)
  }
}
