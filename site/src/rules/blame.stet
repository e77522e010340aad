// Says which conflict, if any, lets a link be steeper than the limit.
import ./anchor { Anchor }
import ./conflict { Conflict, is_forced, slope_of, steeper }
import ./footings { Footing, is_founded }
import ./mesh { Link, Mesh }
import ./plan { Slope }
import ./units { microns_per_mm }

// What the fixed heights force on the floor, cell by cell, before it's sloped to its drains.
//
// A cell's strain is a conflict that makes the ground steep there, and that a link which passes
// over the cell may be as steep as. Only a drain or a crest is given one, so that the floor behind
// it can stand clear of a ramp that's in front.
pub data Causes {
  anchors: List<Anchor?>,
  footings: List<Footing?>,
  strains: List<Conflict?>,
  limit: Slope,
}

// The height of each cell's footing, which is 0 if it has none.
pub fn Causes.floors(self) -> List<Int> { @footings.map(it => it?.height else 0) }

// The conflict that a link lies in, as seen from `cell`. If neither end is on a ramp, they may both
// be fixed heights that conflict with each other.
fn Causes.at_ends(self, link: Link, cell: Size, other: Size) -> Conflict? {
  if @footings[cell]?.conflict is some(own) { return own }
  if @footings[other]?.conflict is some(near) { return near }
  (here, there) = (try @anchors[cell], try @anchors[other])
  drop = (here.level - there.level).abs()
  is_over = here.is_exact() and there.is_exact() and drop * microns_per_mm > @limit * link.length
  if not is_over { return none }
  (high, low) = if here.level > there.level { (cell, other) } else { (other, cell) }
  Conflict { high, low, drop, run: link.length }
}

pub fn Causes.under(self, link: Link) -> Conflict? {
  (first, last) = try link.over()
  steeper(@strains.get(first) else none, @strains.get(last) else none)
}

pub fn Causes.blame(self, link: Link, cell: Size, other: Size) -> Conflict? {
  steeper(@at_ends(link, cell, other), @under(link))
}

// How far apart the link's ends may be in height. It's within the limit, or else within the slope
// of the conflict that each end blames.
pub fn Causes.allowed_rise(self, link: Link) -> Int {
  forced = min(slope_of(@blame(link, link.a, link.b)), slope_of(@blame(link, link.b, link.a)))
  max(@limit, forced) * link.length
}

// The steepest conflict that makes one of this cell's links too steep.
pub fn Causes.strain_at(self, mesh: Mesh, heights: [Int], cell: Size) -> Conflict? {
  proved require are_true_causes(mesh, self)
  claim is_fair_blame(mesh, self, result)

  var strain: Conflict? = none
  for link in mesh.links_at(cell) {
    if not is_steep(heights, link, @limit) { continue }
    proof blame_is_fair(mesh, self, link)
    strain = steeper(strain, steeper(@blame(link, link.a, link.b), @blame(link, link.b, link.a)))
  }

  strain
}

// The cells that lie too far below the other end of a link, each with the height that it needs.
pub fn Causes.lifts(self, mesh: Mesh, heights: [Int]) -> List<(Size, Int)> {
  proved require are_true_causes(mesh, self) and heights.size == mesh.size()
  claim if result.is_empty() {
    every link in mesh.links { is_ramped(self, heights, link) }
  }

  claim every lift in result {
    any link in mesh.links {
      is_steep(heights, link, @limit) and (lift.0 == link.a or lift.0 == link.b)
    }
  }

  var lifts = List<(Size, Int)>()
  for done, link in mesh.links {
    invariant if lifts.is_empty() {
      every it in mesh.links[..done] { is_ramped(self, heights, it) }
    }

    if not is_steep(heights, link, @limit) { continue }
    needed = max(heights[link.a], heights[link.b]) - @allowed_rise(link)
    if heights[link.a] < needed { lifts.push((link.a, needed)) }
    if heights[link.b] < needed { lifts.push((link.b, needed)) }
  }

  lifts
}

pub fn is_steep(heights: [Int], link: Link, limit: Int) -> Bool {
  (heights[link.a] - heights[link.b]).abs() > limit * link.length
}

pub spec fn is_ramped(causes: Causes, heights: [Int], link: Link) -> Bool {
  (heights[link.a] - heights[link.b]).abs() <= causes.allowed_rise(link)
}

// If a conflict is blamed at all, no floor could get round it.
pub spec fn is_fair_blame(mesh: Mesh, causes: Causes, conflict: Conflict?) -> Bool {
  if conflict is some(it) { is_forced(mesh, causes.anchors, causes.limit, it) }
}

pub spec fn are_true_causes(mesh: Mesh, causes: Causes) -> Bool {
  causes.anchors.size == mesh.size()
    and causes.footings.size == mesh.size()
    and causes.strains.size == mesh.size()
    and (every cell, it in causes.footings {
      is_founded(mesh, causes.anchors, causes.limit, cell, it)
    })
    and every strain in causes.strains { is_fair_blame(mesh, causes, strain) }
}

// Whatever is blamed for a link is a conflict that no floor could get round.
pub proof fn blame_is_fair(mesh: Mesh, causes: Causes, link: Link) {
  require are_true_causes(mesh, causes) and mesh.links.has(link)
  claim is_fair_blame(mesh, causes, causes.blame(link, link.a, link.b))
  claim is_fair_blame(mesh, causes, causes.blame(link, link.b, link.a))
}
