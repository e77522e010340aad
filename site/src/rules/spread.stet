// Carries heights outward across the floor at a steady slope. Heights are in micrometres here, so
// that a slope in millimetres for each metre, times a length in millimetres, is exact.
import ./mesh { Link, Mesh, joins }
import ./plan { Slope, Slopes }

// A height that was reached by climbing from the cell `source`, over `run` millimetres of floor.
pub data Reach { height: Int, source: Size, run: Int }

// No link of this surface is steeper than `slope`.
pub spec fn is_gentle(mesh: Mesh, heights: [Int], slope: Int) -> Bool {
  heights.size == mesh.size() and every link in mesh.links {
    (heights[link.a] - heights[link.b]).abs() <= slope * link.length
  }
}

// No surface can rise more between these cells than `run` allows, without being too steep
// somewhere.
pub spec fn are_within(mesh: Mesh, slope: Int, from: Int, to: Int, run: Int) -> Bool {
  0 <= from < mesh.size() and 0 <= to < mesh.size() and run >= 0 and every heights: List<Int> {
    if is_gentle(mesh, heights, slope) { (heights[from] - heights[to]).abs() <= slope * run }
  }
}

// The reach really comes from a seed, and has climbed all the way.
pub spec fn is_earned(mesh: Mesh, seeds: [Int?], slope: Int, cell: Int, reach: Reach) -> Bool {
  are_within(mesh, slope, reach.source, cell, reach.run)
    and seeds.get(reach.source) is some(some(seed))
    and reach.height >= seed + slope * reach.run
}

// Climbing from one cell to the other finds nothing lower than what's there.
pub spec fn is_settled(from: Reach?, to: Reach?, rise: Int, floor: Int) -> Bool {
  if from is some(start) {
    to is some(end) and end.height <= max(start.height + rise, floor)
  }
}

// A climb along the link is no steeper than `most`, and is only steeper than `least` to clear the
// floors on the way.
pub spec fn is_settled_along(
  link: Link,
  from: Size,
  to: Size,
  best: [Reach?],
  slopes: Slopes,
  floors: [Int],
) -> Bool {
  hump = max(floors.get(link.a + link.step) else 0, floors.get(link.b - link.step) else 0)
  is_settled(best[from], best[to], slopes.most * link.length, floors[to])
    and is_settled(best[from], best[to], slopes.least * link.length, max(floors[to], hump))
}

// Every reach is earned and is on or above its floor, and no seed has been lost.
pub spec fn is_progress(
  mesh: Mesh,
  seeds: [Int?],
  slope: Int,
  floors: [Int],
  best: [Reach?],
) -> Bool {
  best.size == mesh.size() and every cell in 0..best.size {
    match best[cell] {
      none => seeds[cell] is none
      some(reach) => reach.height >= floors[cell]
        and is_earned(mesh, seeds, slope, cell, reach)
        and (if seeds[cell] is some(seed) { reach.height <= max(seed, floors[cell]) })
    }
  }
}

// Unless it's a seed, a cell that's been reached has a neighbour that's a whole climb lower.
pub spec fn is_fed(mesh: Mesh, seeds: [Int?], slope: Int, best: [Reach?], cell: Int) -> Bool {
  best[cell] is none
    or seeds[cell] is not none
    or any link in mesh.links { leads_down(link, slope, best, cell) }
}

pub spec fn leads_down(link: Link, slope: Int, best: [Reach?], cell: Int) -> Bool {
  other = if link.a == cell { link.b } else { link.a }
  joins(link, cell, other)
    and best[cell] is some(upper)
    and best[other] is some(under)
    and upper.height - under.height >= slope * link.length
}

// For each cell, finds the lowest height that can be reached by climbing from a seed at the least
// slope, and never going under `floors`. It's none for a cell that's cut off from every seed.
pub fn spread(mesh: Mesh, seeds: [Int?], slopes: Slopes, floors: [Int]) -> List<Reach?> {
  proved require seeds.size == mesh.size() and floors.size == mesh.size()
  claim is_progress(mesh, seeds, slopes.least, floors, result)
  claim every link in mesh.links {
    is_settled_along(link, link.b, link.a, result, slopes, floors)
      and is_settled_along(link, link.a, link.b, result, slopes, floors)
  }

  claim every cell in 0..mesh.size() { is_fed(mesh, seeds, slopes.least, result, cell) }

  var best = List.filled_by(mesh.size(), cell => seeds[cell].map(seed => Reach {
    height: max(seed, floors[cell]),
    source: cell,
    run: 0,
  }))

  // One sweep each way settles an open room. Each corner to be turned may take another.
  loop {
    // Heights only come down, and only by real climbs, so the order of the links doesn't matter.
    invariant is_progress(mesh, seeds, slopes.least, floors, best)

    var has_changed = false
    for done, link in mesh.links {
      invariant has_changed
        or every it in mesh.links[..done] { is_settled_along(it, it.b, it.a, best, slopes, floors) }

      proof extend_run(mesh, slopes.least, link, link.b, link.a, best[link.b])
      if lower(edit best, link, link.b, link.a, slopes, floors) { has_changed = true }
    }

    for done, link in reverse mesh.links {
      invariant has_changed
        or every it in mesh.links { is_settled_along(it, it.b, it.a, best, slopes, floors) }

      invariant has_changed
        or every it in mesh.links[done..] { is_settled_along(it, it.a, it.b, best, slopes, floors) }

      proof extend_run(mesh, slopes.least, link, link.a, link.b, best[link.a])
      if lower(edit best, link, link.a, link.b, slopes, floors) { has_changed = true }
    }

    if not has_changed { return best }
  }
}

// Returns whether climbing from `from` was a lower way to reach `to`.
fn lower(
  edit best: List<Reach?>,
  link: Link,
  from: Size,
  to: Size,
  slopes: Slopes,
  floors: [Int],
) -> Bool {
  proved require from < best.size and to < best.size and floors.size == best.size
  claim result or (best == old best and is_settled_along(link, from, to, best, slopes, floors))

  start = best[from] else return false
  gentlest = max(start.height + slopes.least * link.length, floors[to])
  if best[to] is some(end) and end.height <= gentlest { return false }

  // Ending below a hump that the link passes over would leave a hollow behind it.
  hump = max(floors[link.a + link.step], floors[link.b - link.step])
  height = max(gentlest, min(hump, start.height + slopes.most * link.length))
  if best[to] is some(end) and end.height <= height { return false }
  best[to] = Reach { height, source: start.source, run: start.run + link.length }
  true
}

// Going along one more link adds its length to the run.
pub proof fn extend_run(mesh: Mesh, slope: Slope, link: Link, from: Size, to: Size, start: Reach?) {
  require mesh.links.has(link)
    and ((from, to) == (link.a, link.b) or (from, to) == (link.b, link.a))
  claim if start is some(reach) and are_within(mesh, slope, reach.source, from, reach.run) {
    are_within(mesh, slope, reach.source, to, reach.run + link.length)
  }
}
