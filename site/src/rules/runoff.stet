// Follows the water. It takes the steepest way down from each cell, and stops at a drain or where
// there's less fall than the tiler asked for.
import ./crests { crest_on, falls_by, is_open, upper_end }
import ./mesh { Link, joins, passes }
import ./spread { is_blocked }
import ./surface { Surface }

// Water ends at the drain with this id, or else stands in this cell.
pub type Fate = outlet(id: u32) | puddle(cell: Size)

// A way down to the cell `to`, with its grade in micrometres for each metre. It's open if it's
// steep enough to shed water, and doesn't go over a crest.
pub data Fall { to: Size, grade: Int, is_open: Bool }

pub type Runoff {
  // The steepest open way down from each cell, or else the steepest, however slight it is.
  pub readonly falls: List<Fall?>,
  // Where water goes next from each cell, if it moves at all.
  pub readonly next: List<Size?>,
  pub readonly fates: List<Fate>,
}

pub fn Runoff.new(surface: Surface) -> Runoff {
  claim is_runoff_of(surface, result)
  claim every fate in result.fates { is_an_end(surface, result, fate) }

  falls = steepest_falls(surface)
  next = List.filled_by(falls.size, cell => next_cell(surface, cell, falls[cell]))
  fates = List.filled_by(falls.size, cell => fate_at(surface, end_of(surface.heights, next, cell)))
  prove every link in surface.mesh.links {
    upper = upper_end(surface.heights, link)
    is_free(surface, link)
      == (sheds(surface, link, upper, if upper == link.a { link.b } else { link.a })
        and is_unbroken(surface, link, upper))
  }

  Runoff { falls, next, fates }
}

// Each cell is a drain, or is a puddle that has no way out, or shares the fate of a lower cell.
pub spec fn is_runoff_of(surface: Surface, runoff: Runoff) -> Bool {
  size = surface.mesh.size()
  runoff.fates.size == size and runoff.next.size == size and every cell, fate in runoff.fates {
    if outlet_at(surface, cell) is some(id) {
      fate == :outlet(id)
    } else if runoff.next[cell] is some(lower) {
      runoff.fates.get(lower) == fate and any link in surface.mesh.links {
        sheds(surface, link, cell, lower) and is_unbroken(surface, link, cell)
      }
    } else {
      fate == :puddle(cell) and every link in surface.mesh.links {
        not ((sheds(surface, link, cell, link.a) or sheds(surface, link, cell, link.b))
          and is_unbroken(surface, link, cell))
      }
    }
  }
}

// The fate names a drain that's really there, or a cell where water really stops.
pub spec fn is_an_end(surface: Surface, runoff: Runoff, fate: Fate) -> Bool {
  match fate {
    :outlet(id) => any anchor in surface.causes.anchors {
      anchor?.grip == :outlet and anchor?.id == id
    }
    :puddle(low) => runoff.fates.get(low) == fate and runoff.next.get(low) is some(none)
  }
}

// The link joins these cells, and falls from the first to the second by at least the least slope.
pub spec fn sheds(surface: Surface, link: Link, from: Int, to: Int) -> Bool {
  joins(link, from, to)
    and surface.heights[from] - surface.heights[to] >= surface.slopes.least * link.length
}

// Water from `from` can follow the link to its end. There's no drain on the way, no ground that's
// higher than where it started, and some width of floor where it arrives.
pub spec fn is_unbroken(surface: Surface, link: Link, from: Int) -> Bool {
  not surface.mesh.is_pinched(if link.a == from { link.b } else { link.a })
    and every cell, height in surface.heights {
      if passes(link, cell) {
        surface.causes.anchors[cell]?.grip != :outlet and height <= surface.heights[from]
      }
    }
}

pub fn outlet_at(surface: Surface, cell: Size) -> u32? {
  claim (result is not none) == (surface.causes.anchors[cell]?.grip == :outlet)
  claim result is none or result == surface.causes.anchors[cell]?.id

  if surface.is_drain(cell) { surface.causes.anchors[cell]?.id } else { none }
}

fn steepest_falls(surface: Surface) -> List<Fall?> {
  claim result.size == surface.mesh.size()
  claim every cell, fall in result { is_true_fall(surface, cell, fall) }
  claim every link in surface.mesh.links { is_covered(surface, link, result) }

  var falls = List<Fall?>.filled(surface.mesh.size(), none)
  for done, link in surface.mesh.links {
    // Each fall that's been chosen is along a real link, and gives way only to a better one.
    invariant every cell, fall in falls { is_true_fall(surface, cell, fall) }
    invariant every it in surface.mesh.links[..done] { is_covered(surface, it, falls) }

    grade = grade_of(surface.heights, link)
    if grade == 0 { continue }
    from = upper_end(surface.heights, link)
    to = link.far_end(from)
    is_enough = falls_by(surface.heights, link, surface.slopes.least)
    fall = Fall { to, grade, is_open: is_enough and crest_on(surface.heights, link) is none }
    if is_better(fall, falls[from]) and not is_blocked(link, from, surface.grounds) {
      falls[from] = fall
    }
  }

  falls
}

fn is_better(fall: Fall, best: Fall?) -> Bool {
  other = best else return true
  if fall.is_open == other.is_open { fall.grade > other.grade } else { fall.is_open }
}

// How steep a link is, in micrometres for each metre.
pub fn grade_of(heights: [Int], link: Link) -> Int {
  (heights[link.a] - heights[link.b]).abs() * 1000 / link.length
}

spec fn is_true_fall(surface: Surface, cell: Int, found: Fall?) -> Bool {
  if found is some(fall) {
    any link in surface.mesh.links {
      joins(link, cell, fall.to)
        and surface.heights[cell] > surface.heights[fall.to]
        and not is_blocked(link, cell, surface.grounds)
        and fall.grade == grade_of(surface.heights, link)
        and fall.is_open == is_open(surface.heights, link, surface.slopes.least)
    }
  }
}

// If this link is open, so is the way that was chosen from its upper end.
spec fn is_covered(surface: Surface, link: Link, falls: [Fall?]) -> Bool {
  not is_free(surface, link) or falls[upper_end(surface.heights, link)]?.is_open == true
}

spec fn is_free(surface: Surface, link: Link) -> Bool {
  is_open(surface.heights, link, surface.slopes.least)
    and not is_blocked(link, upper_end(surface.heights, link), surface.grounds)
}

fn next_cell(surface: Surface, cell: Size, steepest: Fall?) -> Size? {
  fall = try steepest
  if fall.is_open and outlet_at(surface, cell) is none { fall.to } else { none }
}

fn fate_at(surface: Surface, end: Size) -> Fate {
  if outlet_at(surface, end) is some(id) { :outlet(id) } else { :puddle(end) }
}

spec fn is_downhill(heights: [Int], next: [Size?]) -> Bool {
  heights.size == next.size and every cell, step in next {
    if step is some(lower) { lower < heights.size and 0 <= heights[lower] < heights[cell] }
  }
}

spec fn journeys_end(heights: [Int], next: [Size?], cell: Size) -> Size {
  require is_downhill(heights, next) and cell < next.size
  claim result < next.size and next[result] is none
  decreases max(heights[cell], 0)

  if next[cell] is some(lower) { journeys_end(heights, next, lower) } else { cell }
}

// Every step goes down, so water can't go round in a circle.
fn end_of(heights: [Int], next: [Size?], start: Size) -> Size {
  proved require is_downhill(heights, next) and start < next.size
  claim result == journeys_end(heights, next, start)
  claim terminates

  var cell = start
  while next[cell] is some(lower) {
    decreases max(heights[cell], 0)

    cell = lower
  }

  cell
}

// The cells that water passes through from `start`, which comes first, until it stops.
pub fn Runoff.course(self, start: Size) -> List<Size> {
  var cells: List<Size> = [start], cell = start
  while @next[cell] is some(lower) {
    cells.push(lower)
    cell = lower
  }

  cells
}
