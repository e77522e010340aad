// A link can fall from end to end and still pass over a hump, which water couldn't get across.
import ./blame { Causes }
import ./conflict { slope_of }
import ./mesh { Link, Mesh, passes }
import ./spread { Ground, ground_under, is_blocked }

pub fn upper_end(heights: [Int], link: Link) -> Size {
  if heights[link.a] > heights[link.b] { link.a } else { link.b }
}

// The highest cell that the link passes over, if that's above both of its ends.
pub fn crest_on(heights: [Int], link: Link) -> Size? {
  claim (result is none) == has_no_crest(heights, link)
  claim if result is some(cell) { is_crest_on(heights, link, cell) }

  (first, last) = (link.a + link.offset, link.b - link.offset)
  highest = if heights[first] > heights[last] { first } else { last }
  if heights[highest] > heights[upper_end(heights, link)] { highest } else { none }
}

// Whether the floor may have been laid on the trust that water can take this link. That's so if it
// clears the humps that were known, or falls as steeply as it's allowed to.
pub fn is_trusted(causes: Causes, grounds: [Ground], heights: [Int], link: Link) -> Bool {
  heights[upper_end(heights, link)] >= ground_under(link, grounds).hump
    or falls_by(heights, link, max(causes.limit, slope_of(causes.under(link))))
}

// The crests that hold water back, because every link that falls far enough from some cell goes
// over one.
pub fn crests_in_the_way(
  mesh: Mesh,
  causes: Causes,
  grounds: [Ground],
  heights: [Int],
  slope: Int,
) -> List<Size> {
  proved require heights.size == mesh.size() and every height in heights { height >= 0 }
  claim if result.is_empty() { has_no_hollows(mesh, causes, grounds, heights, slope) }
  claim every crest in result { is_crest(mesh, heights, crest) }

  var has_way_out = List.filled(heights.size, false), jumps = List<(Size, Size)>()
  for done, link in mesh.links {
    invariant has_way_out.size == heights.size
    invariant every jump in jumps { is_crest(mesh, heights, jump.1) }
    invariant every cell, it in has_way_out {
      not it or can_run_off(mesh, grounds, heights, slope, cell)
    }

    invariant every it in mesh.links[..done] {
      upper = upper_end(heights, it)
      not is_way_down(causes, grounds, heights, it, slope)
        or has_way_out[upper]
        or any jump in jumps { jump.0 == upper }
    }

    from = upper_end(heights, link)
    if has_way_out[from] { continue }
    if not falls_by(heights, link, slope) or is_blocked(link, from, grounds) { continue }
    match crest_on(heights, link) {
      some(crest) => if is_trusted(causes, grounds, heights, link) { jumps.push((from, crest)) }
      none => has_way_out[from] = true
    }
  }

  jumps.filter(((from, _)) => not has_way_out[from]).map(((_, crest)) => crest)
}

pub fn falls_by(heights: [Int], link: Link, slope: Int) -> Bool {
  (heights[link.a] - heights[link.b]).abs() >= slope * link.length
}

pub spec fn is_crest(mesh: Mesh, heights: [Int], cell: Int) -> Bool {
  any link in mesh.links { is_crest_on(heights, link, cell) }
}

pub spec fn is_crest_on(heights: [Int], link: Link, cell: Int) -> Bool {
  passes(link, cell)
    and heights.get(cell) is some(it)
    and it > max(heights[link.a], heights[link.b])
}

pub spec fn has_no_crest(heights: [Int], link: Link) -> Bool {
  top = max(heights[link.a], heights[link.b])
  every cell, height in heights { not passes(link, cell) or height <= top }
}

spec fn is_way_down(
  causes: Causes,
  grounds: [Ground],
  heights: [Int],
  link: Link,
  slope: Int,
) -> Bool {
  falls_by(heights, link, slope)
    and not is_blocked(link, upper_end(heights, link), grounds)
    and is_trusted(causes, grounds, heights, link)
}

// If a cell was laid with a way down, then it has one that doesn't go over a crest.
pub spec fn has_no_hollows(
  mesh: Mesh,
  causes: Causes,
  grounds: [Ground],
  heights: [Int],
  slope: Int,
) -> Bool {
  every link in mesh.links {
    if is_way_down(causes, grounds, heights, link, slope) {
      can_run_off(mesh, grounds, heights, slope, upper_end(heights, link))
    }
  }
}

pub spec fn can_run_off(
  mesh: Mesh,
  grounds: [Ground],
  heights: [Int],
  slope: Int,
  cell: Int,
) -> Bool {
  any link in mesh.links {
    upper_end(heights, link) == cell
      and is_open(heights, link, slope)
      and not is_blocked(link, cell, grounds)
  }
}

pub spec fn is_open(heights: [Int], link: Link, slope: Int) -> Bool {
  (heights[link.a] - heights[link.b]).abs() >= slope * link.length and has_no_crest(heights, link)
}
